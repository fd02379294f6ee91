// What a player does on the page, for the scripts beside this file.
import { siteUrl } from "./chromium.mjs";

// This is where Stet keeps the slot "game" of the area `:unsent`.
const savedText = `localStorage["stet-account/:unsent/game"]`;

export const savedGame = ({ run }) => run(`JSON.parse(${savedText})`);

// The tests' known game, paused after this many of the same guess. game.tests pins its charts.
export const gameAfter = (count, percent = 50) => ({ seed: 7, guesses: Array(count).fill(percent), is_playing: false });

// Opens the site, or reloads it.
export async function load({ send, run, until }) {
  await run(`window.isOld = true`);
  await send("Page.navigate", { url: siteUrl });
  await until(`!window.isOld && document.querySelector("main") !== null`);
}

// Opens the site with this game saved, on the game's own screen, whichever the tab was on before.
export async function openGame(tab, game) {
  const { identifier } = await tab.send("Page.addScriptToEvaluateOnNewDocument", {
    source: `sessionStorage.clear(); ${savedText} = '${JSON.stringify(game)}'`,
  });
  await load(tab);
  await tab.send("Page.removeScriptToEvaluateOnNewDocument", { identifier });
}

export async function click({ run, until }, label) {
  const button = `[...document.querySelectorAll("button:enabled")].find((it) => it.textContent.trim() === "${label}")`;
  await until(`${button} !== undefined`);
  await run(`${button}.click()`);
}

export const untilChart = ({ until }, chart) =>
  until(`document.querySelector(".count")?.textContent === "Chart ${chart} of 30"`);

// Answers the chart that's showing.
export async function sendGuess({ send, run, until }, percent) {
  await run(`document.querySelector("#guess").focus()`);
  await send("Input.insertText", { text: `${percent}` });
  await until(`!document.querySelector("form .primary").disabled`);
  await run(`document.querySelector("form .primary").click()`);
}
