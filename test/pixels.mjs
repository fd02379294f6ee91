#!/usr/bin/env node
// Plays the built site in Chromium, going only by the pixels of each chart. The page tests read the
// SVG, so they can't see what the style sheets do to it.
import assert from "node:assert/strict";
import { inChromium, newProfile } from "./chromium.mjs";
import { distance, isVisible, lab, setBrowser, standsOut } from "./colors.mjs";
import { openGame, sendGuess, untilChart } from "./page.mjs";

const pixelRatio = 3;

// Runs in the page. It gives each mark's painted color and area, and the color just beside it.
async function measureMarks(png, frame, pixelRatio) {
  const image = await createImageBitmap(new Blob([Uint8Array.from(atob(png), (c) => c.charCodeAt(0))]));
  const canvas = new OffscreenCanvas(image.width, image.height).getContext("2d");
  canvas.drawImage(image, 0, 0);
  const pixels = new Uint32Array(canvas.getImageData(0, 0, image.width, image.height).data.buffer);
  const indexOf = (x, y) =>
    Math.floor((y - frame.y) * pixelRatio) * image.width + Math.floor((x - frame.x) * pixelRatio);
  const colorAt = (at) => [0, 8, 16].map((shift) => (pixels[at] >> shift) & 255);

  // The patch of one color around a pixel. One on its edge is blended with what lies beyond, and
  // counts for its share.
  function areaAround(start) {
    const seen = new Uint8Array(pixels.length), waiting = [start];
    const offColor = (at) => Math.hypot(...colorAt(at).map((part, i) => part - colorAt(start)[i]));
    let area = 0;
    for (const at of waiting) {
      for (const step of [-1, 1, -image.width, image.width]) {
        const next = at + step;
        if (seen[next] !== 0) continue;
        seen[next] = 1;
        if (pixels[next] === pixels[start]) {
          waiting.push(next);
          area += 1;
        } else {
          area += Math.max(0, 1 - offColor(next) / offColor(next + step));
        }
      }
    }
    return area;
  }

  const marks = [...document.querySelectorAll(".chart .mark")].map((mark) => {
    const box = mark.getBoundingClientRect(), inside = [];
    for (let x = box.left + box.width / 32; x < box.right; x += box.width / 16) {
      for (let y = box.top + box.height / 32; y < box.bottom; y += box.height / 16) {
        if (document.elementFromPoint(x, y) === mark) inside.push(indexOf(x, y));
      }
    }
    if (inside.length === 0) throw new Error("a mark is hidden or covered");
    const [start] = [...Map.groupBy(inside, (at) => pixels[at]).values()].sort((a, b) => b.length - a.length)[0];

    // A shade's tile is 64 units wide, and its ring is 6 outside it.
    const beside = colorAt(indexOf(box.left - (box.width * 6) / 64, box.top + box.height / 2));
    const isMarked = mark.classList.contains("marked");
    return { isMarked, color: colorAt(start), area: isMarked ? areaAround(start) : 0, beside };
  });
  return { marks, paper: colorAt(0) };
}

// Checks that the right two marks stand out, and returns the percentage that they show.
function readChart(name, { marks, paper }) {
  const marked = marks.filter((mark) => mark.isMarked), others = marks.filter((mark) => !mark.isMarked);
  assert.deepEqual([marked.length, others.length], [2, 4], `${name}: two of six are marked`);
  assert.deepEqual(paper, [255, 255, 255], `${name}: the paper is white`);
  const isShades = name.includes("form-shades");
  if (isShades) {
    for (const mark of marked) assert(distance(mark.beside, paper) > standsOut, `${name}: a ring is missing`);
    for (const mark of others) assert.deepEqual(mark.beside, paper, `${name}: an unmarked shade has a ring`);
  } else {
    assert.deepEqual(marked[0].color, marked[1].color, `${name}: the marked two are painted alike`);
    assert(distance(marked[0].color, paper) > standsOut, `${name}: the marked two are too pale`);
    for (const other of others) {
      assert(distance(marked[0].color, other.color) > standsOut, `${name}: the marked two don't stand out`);
      assert(distance(other.color, paper) > isVisible, `${name}: an unmarked value can't be seen`);
    }
  }
  const sizes = marked.map((mark) => (isShades ? 100 - lab(mark.color)[0] : mark.area));
  return (100 * Math.min(...sizes)) / Math.max(...sizes);
}

await inChromium(newProfile(), async (tab) => {
  const { send, run, until } = tab;
  await send("Emulation.setDeviceMetricsOverride", { width: 1100, height: 800, deviceScaleFactor: pixelRatio, mobile: false });
  await openGame(tab, { seed: 7, guesses: [], is_playing: true });

  const topics = new Set();
  for (const [set, taken] of [["light"], ["dark"], ["forced dark", "high contrast"]].entries()) {
    if (set > 0) await run(`document.querySelector("header .primary").click()`);
    for (let chart = 1; chart <= 30; chart++) {
      // The settings take turns by runs of five, each of which has every form.
      const setting = taken[Math.floor((chart - 1) / 5) % taken.length];
      await setBrowser(send, setting);
      await untilChart(tab, chart);
      await run(`document.getAnimations().forEach((animation) => animation.finish())`);
      const name = await run(`document.querySelector(".chart").getAttribute("class")`);
      const box = await run(`document.querySelector(".chart").getBoundingClientRect().toJSON()`);
      const frame = Object.fromEntries(["x", "y", "width", "height"].map((side) => [side, Math.round(box[side])]));
      const { data } = await send("Page.captureScreenshot", { clip: { ...frame, scale: 1 }, optimizeForSpeed: true });
      const measured = await run(`(${measureMarks})("${data}", ${JSON.stringify(frame)}, ${pixelRatio})`);
      const percent = readChart(`${setting} ${chart}, ${name}`, measured);
      console.log(`${setting} ${chart}, ${name}: ${percent.toFixed(2)}%`);
      if (!name.includes("form-shades")) topics.add(name.match(/topic-\w+/)[0]);
      await sendGuess(tab, Math.round(percent));
    }

    await until(`document.querySelector(".guess") !== null`);
    const guesses = await run(`[...document.querySelectorAll(".guess")].map((it) => [it.ariaLabel, it.textContent])`);
    assert.equal(guesses.length, 30 * (set + 1));
    assert.deepEqual(guesses.filter(([, text]) => !text.endsWith("exact")), [], "the pixels show every ratio exactly");
  }
  assert.equal(topics.size, 6, "every topic's color was tried");
});
