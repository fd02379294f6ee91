#!/usr/bin/env node
// Strikes out the longest game's last guess. It has to be crossed through, and no other, however the
// browser is set.
import assert from "node:assert/strict";
import { inChromium, newProfile } from "./chromium.mjs";
import { setBrowser, settings } from "./colors.mjs";
import { gameAfter, openGame, savedGame } from "./page.mjs";

await inChromium(newProfile(), async (tab) => {
  const { send, run, until } = tab;
  await openGame(tab, gameAfter(90));
  await run(`document.querySelector(".guess[aria-label^='Shades at 36%']").click()`);
  await until(`document.querySelector("dialog[open]") !== null`);
  const began = Date.now();
  await run(`document.querySelector("dialog[open] > .row button:last-child").click()`);
  await until(`document.querySelector(".slips") !== null`);
  console.log(`${Date.now() - began} ms: struck out`);
  assert.deepEqual((await savedGame(tab)).struck, [89]);
  for (const setting of Object.keys(settings)) {
    await setBrowser(send, setting);
    const crossed = await run(`[...document.querySelectorAll(".guess")]
      .filter((it) => getComputedStyle(it).textDecorationLine === "line-through").map((it) => it.ariaLabel)`);
    assert.deepEqual(crossed, ["Shades at 36%: you guessed 50%, struck out"], `${setting}: it's crossed through`);
  }
});
