#!/usr/bin/env node
// Times huge pastes into "Try my own numbers", beside the longest game. There's no limit on what can
// be pasted, so these are about as much as the browser will keep.
import assert from "node:assert/strict";
import { inChromium, newProfile } from "./chromium.mjs";
import { click, gameAfter, load, openGame, savedGame } from "./page.mjs";

await inChromium(newProfile(), async (tab) => {
  const { run, until } = tab;
  await openGame(tab, gameAfter(90));
  await click(tab, "Try my own numbers");
  await until(`document.querySelector("#numbers") !== null`);
  const pastes = [
    [`Array.from({ length: 200_000 }, (_, at) => "Item " + at + ": 1,234.5").join("\\n")`, "Give at most 8 values. There are 200,000 here."],
    [`"A: 1\\nB: " + "9".repeat(1_000_000)`, "Line 2: A number has to be below a trillion."],
    [`"é".repeat(1_000_000) + ": 1"`, "Line 1: A name can have at most 24 characters."],
    [`Array.from("abcdefgh", (letter) => letter + "\\u0301".repeat(399) + ": 1").join("\\n")`, ""],
    [`"e" + "\\u0301".repeat(16_000) + ": 1\\nFood: 432"`, "Line 1: A name can have at most 24 characters."],
    [`"A: 1\\nB: 2"`, ""],
  ];
  for (const [text, problem] of pastes) {
    const began = Date.now();
    await run(`{
      const box = document.querySelector("#numbers");
      box.value = ${text};
      box.dispatchEvent(new Event("input", { bubbles: true }));
    }`);
    await until(`document.querySelector("#problem").textContent === "${problem}"`);
    console.log(`${Date.now() - began} ms: ${problem || "charted"}`);
  }
  assert.equal((await savedGame(tab)).guesses.length, 90);

  // A reload stays on this screen, and Back still finds the game.
  await load(tab);
  await click(tab, "Back");
  await until(`document.querySelectorAll(".guess").length === 90`);
});
