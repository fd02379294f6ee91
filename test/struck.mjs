#!/usr/bin/env node
// Strikes out the longest game's last guess. It loses its tint, and it has to be crossed through, and
// no other, however the browser is set.
import assert from "node:assert/strict";
import { inChromium, newProfile } from "./chromium.mjs";
import { setBrowser, settings } from "./colors.mjs";
import { gameAfter, openGame, savedGame } from "./page.mjs";

const lastGuess = `document.querySelector(".guess[aria-label^='Shades at 36%']")`;
const tint = `getComputedStyle(${lastGuess}).backgroundColor`;
const white = "rgb(255, 255, 255)";

await inChromium(newProfile(), async (tab) => {
  const { send, run, until } = tab;
  await openGame(tab, gameAfter(90));
  assert.notEqual(await run(tint), white);
  await run(`${lastGuess}.click()`);
  await until(`document.querySelector("dialog[open]") !== null`);
  const began = Date.now();
  await run(`document.querySelector("dialog[open] > .row button:last-child").click()`);
  await until(`document.querySelector(".slips") !== null`);
  console.log(`${Date.now() - began} ms: struck out`);
  assert.deepEqual((await savedGame(tab)).struck, [89]);
  await until(`${tint} === "${white}"`);
  for (const setting of Object.keys(settings)) {
    await setBrowser(send, setting);
    const crossed = await run(`[...document.querySelectorAll(".guess")]
      .filter((it) => getComputedStyle(it).textDecorationLine === "line-through").map((it) => it.ariaLabel)`);
    assert.deepEqual(crossed, ["Shades at 36%: you guessed 50%, struck out"], `${setting}: it's crossed through`);
  }
});
