#!/usr/bin/env node
// Plays the built site, kills the whole of Chromium, and opens it again. A browser is slow to write
// some kinds of storage to disk, which the simulated one can't show.
import assert from "node:assert/strict";
import { setTimeout as sleep } from "node:timers/promises";
import { inChromium, newProfile } from "./chromium.mjs";
import { click, load, sendGuess, untilChart } from "./page.mjs";

const words = `document.querySelector("main")?.innerText`;

// Answers these charts, each with its own number.
async function guess(tab, first, last) {
  for (let chart = first; chart <= last; chart++) {
    await untilChart(tab, chart);
    await sendGuess(tab, chart);
  }
}

// Each visit ends with the browser being killed, two seconds after its last move. The next has to
// open with the same words. A game in the old storage is put back for each visit, since a kill can
// undo any write there.
async function playThroughKills(oldGame, visits) {
  const profile = newProfile();
  let left;
  for (const [leftShowing, moves] of [...visits, []]) {
    await inChromium(profile, async (tab) => {
      if (oldGame) await tab.send("Page.addScriptToEvaluateOnNewDocument", { source: `localStorage.game = '${oldGame}'` });
      await load(tab);
      if (left !== undefined) {
        // What the kill took comes back a moment after the page opens, and nothing else may follow it.
        await tab.until(`${words} === ${JSON.stringify(left)}`);
        await sleep(500);
        assert.equal(await tab.run(words), left);
      }
      if (!moves) return;
      await moves(tab);
      await sleep(2000);
      left = await tab.run(words);
      assert(left.includes(leftShowing), `"${leftShowing}" isn't in: ${left}`);
      console.log(`killed at "${leftShowing}"`);
    });
  }
}

async function startOver(tab) {
  await click(tab, "Start over");
  await click(tab, "Erase my guesses");
}

await playThroughKills(null, [
  ["Chart 26 of 30", async (tab) => {
    await click(tab, "Test my eyes");
    await guess(tab, 1, 25);
  }],
  ["Test my eyes", async (tab) => {
    await guess(tab, 26, 30);
    await tab.until(`document.querySelector(".guess") !== null`);
    const guesses = await tab.run(`[...document.querySelectorAll(".guess")].map((it) => parseInt(it.textContent))`);
    assert.deepEqual(guesses.sort((a, b) => a - b), Array.from({ length: 30 }, (_, at) => at + 1));
    await startOver(tab);
  }],
]);

const struckLabels = `[...document.querySelectorAll(".struck")].map((it) => it.ariaLabel)`;
const finished = `{"seed":7,"guesses":[${Array(30).fill(50)}],"is_playing":false,"steps_back":0,"struck":[0]}`;
await playThroughKills(finished, [
  ["2 guesses struck out as slips.", async (tab) => {
    assert.deepEqual(await tab.run(struckLabels), ["Aligned bars at 19%: you guessed 50%, struck out"]);
    await tab.run(`document.querySelector(".guess:not(.struck)").click()`);
    await click(tab, "Strike out as a slip");
  }],
  ["Test my eyes", startOver],
]);
