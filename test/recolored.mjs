#!/usr/bin/env node
// Whatever is read by eye has to look the same however the browser is set. That's the slider, and
// every drawing but the icons and the bunch of balloons, which are decoration.
import assert from "node:assert/strict";
import { inChromium, newProfile } from "./chromium.mjs";
import { distance, isVisible, setBrowser, settings } from "./colors.mjs";
import { gameAfter, openGame } from "./page.mjs";

// Runs in the page. It gives the average color of each cell of a grid over the picture.
async function cellColors(png, columns, rows) {
  const image = await createImageBitmap(new Blob([Uint8Array.from(atob(png), (c) => c.charCodeAt(0))]), {
    resizeWidth: columns,
    resizeHeight: rows,
    resizeQuality: "high",
  });
  const canvas = new OffscreenCanvas(columns, rows).getContext("2d");
  canvas.drawImage(image, 0, 0);
  const { data } = canvas.getImageData(0, 0, columns, rows);
  return Array.from({ length: columns * rows }, (_, at) => [...data.slice(4 * at, 4 * at + 3)]);
}

await inChromium(newProfile(), async (tab) => {
  const { send, run, until } = tab;
  // Each has a name, a game, where its drawings are, how many, and any button that opens it.
  const screens = [
    ["welcome", gameAfter(0), "main", 5],
    ["quiz", { ...gameAfter(1), is_playing: true }, "main", 2],
    ["results", gameAfter(30), "main", 9],
    ["second look", gameAfter(30), "dialog[open]", 1, ".guess"],
    // Always guessing 75 is a steady bend in every form.
    ["own numbers", gameAfter(30, 75), ".try-numbers", 10, "header .primary + button"],
  ];
  await send("Emulation.setDeviceMetricsOverride", { width: 1100, height: 4000, deviceScaleFactor: 1, mobile: false });
  for (const [screen, game, within, count, opener] of screens) {
    await openGame(tab, game);
    if (opener) await run(`document.querySelector("${opener}").click()`);
    await until(`document.querySelector("${within}") !== null`);
    const inLight = [];
    for (const setting of Object.keys(settings)) {
      await setBrowser(send, setting);
      await run(`document.getAnimations().forEach((animation) => animation.cancel())`);
      const boxes = await run(`[...document.querySelectorAll("${within} :is(svg:not(.bunch), [type=range])")]
        .map((it) => it.getBoundingClientRect().toJSON()).filter((box) => box.width > 50)`);
      assert.equal(boxes.length, count, `${screen}: every drawing is found`);
      for (const [at, { x, y, width, height }] of boxes.entries()) {
        const clip = { x: x + 1, y: y + 1, width: width - 2, height: height - 2, scale: 1 };
        const { data } = await send("Page.captureScreenshot", { clip, optimizeForSpeed: true });
        const cells = await run(`(${cellColors})("${data}", 12, ${height > 50 ? 8 : 1})`);
        inLight[at] ??= cells;
        const change = Math.max(...cells.map((color, cell) => distance(color, inLight[at][cell])));
        console.log(`${setting}, ${screen}, drawing ${at + 1}: changed by ${change.toFixed(1)}`);
        assert(change < isVisible, `${setting}, ${screen}: drawing ${at + 1} has changed color`);
      }
    }
  }
});
