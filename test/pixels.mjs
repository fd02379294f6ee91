#!/usr/bin/env node
// Plays the built site in Chromium, going only by the pixels of each chart. The page tests read the
// SVG, so they can't see what the style sheets do to it.
import assert from "node:assert/strict";
import { inChromium, newProfile, siteUrl } from "./chromium.mjs";

const pixelRatio = 3;

// This is where Stet keeps the slot "game" of the area `:unsent`.
const savedGame = `localStorage["stet-account/:unsent/game"]`;

// These are distances in CIELAB, where about 2 can just be seen.
const standsOut = 40;
const isVisible = 8;

// How a browser may be set. The last two repaint a page in colors that it didn't ask for.
const settings = {
  "light": { scheme: "light" },
  "dark": { scheme: "dark" },
  "forced dark": { scheme: "dark", darkensPages: true },
  "high contrast": { scheme: "dark", forcedColors: "active" },
};

async function setBrowser(send, setting) {
  const { scheme, darkensPages = false, forcedColors = "none" } = settings[setting];
  await send("Emulation.setAutoDarkModeOverride", { enabled: darkensPages });
  await send("Emulation.setEmulatedMedia", {
    features: [{ name: "prefers-color-scheme", value: scheme }, { name: "forced-colors", value: forcedColors }],
  });
}

// Runs in the page. It gives each mark's painted color and area, and the color just beside it.
async function measureMarks(png, frame, pixelRatio) {
  const image = await createImageBitmap(new Blob([Uint8Array.from(atob(png), (c) => c.charCodeAt(0))]));
  const canvas = new OffscreenCanvas(image.width, image.height).getContext("2d");
  canvas.drawImage(image, 0, 0);
  const pixels = new Uint32Array(canvas.getImageData(0, 0, image.width, image.height).data.buffer);
  const indexOf = (x, y) =>
    Math.floor((y - frame.y) * pixelRatio) * image.width + Math.floor((x - frame.x) * pixelRatio);
  const colorAt = (at) => [0, 8, 16].map((shift) => (pixels[at] >> shift) & 255);

  // The patch of one color around a pixel. One on its edge is blended with what lies beyond, and
  // counts for its share.
  function areaAround(start) {
    const seen = new Uint8Array(pixels.length), waiting = [start];
    const offColor = (at) => Math.hypot(...colorAt(at).map((part, i) => part - colorAt(start)[i]));
    let area = 0;
    for (const at of waiting) {
      for (const step of [-1, 1, -image.width, image.width]) {
        const next = at + step;
        if (seen[next] !== 0) continue;
        seen[next] = 1;
        if (pixels[next] === pixels[start]) {
          waiting.push(next);
          area += 1;
        } else {
          area += Math.max(0, 1 - offColor(next) / offColor(next + step));
        }
      }
    }
    return area;
  }

  const marks = [...document.querySelectorAll(".chart .mark")].map((mark) => {
    const box = mark.getBoundingClientRect(), inside = [];
    for (let x = box.left + box.width / 32; x < box.right; x += box.width / 16) {
      for (let y = box.top + box.height / 32; y < box.bottom; y += box.height / 16) {
        if (document.elementFromPoint(x, y) === mark) inside.push(indexOf(x, y));
      }
    }
    if (inside.length === 0) throw new Error("a mark is hidden or covered");
    const [start] = [...Map.groupBy(inside, (at) => pixels[at]).values()].sort((a, b) => b.length - a.length)[0];

    // A shade's tile is 64 units wide, and its ring is 6 outside it.
    const beside = colorAt(indexOf(box.left - (box.width * 6) / 64, box.top + box.height / 2));
    const isMarked = mark.classList.contains("marked");
    return { isMarked, color: colorAt(start), area: isMarked ? areaAround(start) : 0, beside };
  });
  return { marks, paper: colorAt(0) };
}

// From sRGB to CIELAB, with the D50 white that CSS uses.
function lab(color) {
  const [r, g, b] = color.map((c) => (c <= 10 ? c / 255 / 12.92 : ((c / 255 + 0.055) / 1.055) ** 2.4));
  const [x, y, z] = [
    (0.43607 * r + 0.38515 * g + 0.14308 * b) / 0.9643,
    0.22249 * r + 0.71689 * g + 0.06062 * b,
    (0.01392 * r + 0.09708 * g + 0.7141 * b) / 0.8251,
  ].map((t) => (t > 216 / 24389 ? Math.cbrt(t) : (t * 841) / 108 + 4 / 29));
  return [116 * y - 16, 500 * (x - y), 200 * (y - z)];
}

const distance = (a, b) => Math.hypot(...lab(a).map((part, at) => part - lab(b)[at]));

// Checks that the right two marks stand out, and returns the percentage that they show.
function readChart(name, { marks, paper }) {
  const marked = marks.filter((mark) => mark.isMarked), others = marks.filter((mark) => !mark.isMarked);
  assert.deepEqual([marked.length, others.length], [2, 4], `${name}: two of six are marked`);
  assert.deepEqual(paper, [255, 255, 255], `${name}: the paper is white`);
  const isShades = name.includes("form-shades");
  if (isShades) {
    for (const mark of marked) assert(distance(mark.beside, paper) > standsOut, `${name}: a ring is missing`);
    for (const mark of others) assert.deepEqual(mark.beside, paper, `${name}: an unmarked shade has a ring`);
  } else {
    assert.deepEqual(marked[0].color, marked[1].color, `${name}: the marked two are painted alike`);
    assert(distance(marked[0].color, paper) > standsOut, `${name}: the marked two are too pale`);
    for (const other of others) {
      assert(distance(marked[0].color, other.color) > standsOut, `${name}: the marked two don't stand out`);
      assert(distance(other.color, paper) > isVisible, `${name}: an unmarked value can't be seen`);
    }
  }
  const sizes = marked.map((mark) => (isShades ? 100 - lab(mark.color)[0] : mark.area));
  return (100 * Math.min(...sizes)) / Math.max(...sizes);
}

async function openGame({ send, run, until }, game) {
  const { identifier } = await send("Page.addScriptToEvaluateOnNewDocument", {
    source: `${savedGame} = '${JSON.stringify(game)}'`,
  });
  await run(`window.isOld = true`);
  await send("Page.navigate", { url: siteUrl });
  await until(`!window.isOld && document.querySelector("main") !== null`);
  await send("Page.removeScriptToEvaluateOnNewDocument", { identifier });
}

// Runs in the page. It gives the average color of each cell of a grid over the picture.
async function cellColors(png, columns, rows) {
  const image = await createImageBitmap(new Blob([Uint8Array.from(atob(png), (c) => c.charCodeAt(0))]), {
    resizeWidth: columns,
    resizeHeight: rows,
    resizeQuality: "high",
  });
  const canvas = new OffscreenCanvas(columns, rows).getContext("2d");
  canvas.drawImage(image, 0, 0);
  const { data } = canvas.getImageData(0, 0, columns, rows);
  return Array.from({ length: columns * rows }, (_, at) => [...data.slice(4 * at, 4 * at + 3)]);
}

// Whatever is read by eye has to look the same however the browser is set. That's the slider, and
// every drawing but the icons and the bunch of balloons, which are decoration.
async function compareSettings(tab) {
  const { send, run, until } = tab;
  const finished = { seed: 7, guesses: Array(30).fill(50), is_playing: false };
  const screens = [
    ["welcome", { seed: 7, guesses: [], is_playing: false }, "main", 5],
    ["quiz", { seed: 7, guesses: [50], is_playing: true }, "main", 2],
    ["results", finished, "main", 9],
    ["second look", finished, "dialog[open]", 1, ".guess"],
    // This comes last, since a reload stays on it. Always guessing 75 is a steady bend in every form.
    ["own numbers", { ...finished, guesses: Array(30).fill(75) }, ".try-numbers", 10, "header .primary + button"],
  ];
  await send("Emulation.setDeviceMetricsOverride", { width: 1100, height: 4000, deviceScaleFactor: 1, mobile: false });
  for (const [screen, game, within, count, opener] of screens) {
    await openGame(tab, game);
    if (opener) await run(`document.querySelector("${opener}").click()`);
    await until(`document.querySelector("${within}") !== null`);
    const inLight = [];
    for (const setting of Object.keys(settings)) {
      await setBrowser(send, setting);
      await run(`document.getAnimations().forEach((animation) => animation.cancel())`);
      const boxes = await run(`[...document.querySelectorAll("${within} :is(svg:not(.bunch), [type=range])")]
        .map((it) => it.getBoundingClientRect().toJSON()).filter((box) => box.width > 50)`);
      assert.equal(boxes.length, count, `${screen}: every drawing is found`);
      for (const [at, { x, y, width, height }] of boxes.entries()) {
        const clip = { x: x + 1, y: y + 1, width: width - 2, height: height - 2, scale: 1 };
        const { data } = await send("Page.captureScreenshot", { clip, optimizeForSpeed: true });
        const cells = await run(`(${cellColors})("${data}", 12, ${height > 50 ? 8 : 1})`);
        inLight[at] ??= cells;
        const change = Math.max(...cells.map((color, cell) => distance(color, inLight[at][cell])));
        console.log(`${setting}, ${screen}, drawing ${at + 1}: changed by ${change.toFixed(1)}`);
        assert(change < isVisible, `${setting}, ${screen}: drawing ${at + 1} has changed color`);
      }
    }
  }
}

// There's no limit on what can be pasted, so this is about as much as the browser will keep.
async function pasteTooMuch(tab) {
  const { run, until } = tab;
  await openGame(tab, { seed: 7, guesses: Array(90).fill(50), is_playing: false });
  await until(`document.querySelector("#numbers") !== null`);
  const pastes = [
    [`Array.from({ length: 200_000 }, (_, at) => "Item " + at + ": 1,234.5").join("\\n")`, "Give at most 8 values. There are 200,000 here."],
    [`"A: 1\\nB: " + "9".repeat(1_000_000)`, "Line 2: A number has to be below a trillion."],
    [`"é".repeat(1_000_000) + ": 1"`, "Line 1: A name can have at most 24 characters."],
    [`Array.from("abcdefgh", (letter) => letter + "\\u0301".repeat(399) + ": 1").join("\\n")`, ""],
    [`"e" + "\\u0301".repeat(16_000) + ": 1\\nFood: 432"`, "Line 1: A name can have at most 24 characters."],
    [`"A: 1\\nB: 2"`, ""],
  ];
  for (const [text, problem] of pastes) {
    const began = Date.now();
    await run(`{
      const box = document.querySelector("#numbers");
      box.value = ${text};
      box.dispatchEvent(new Event("input", { bubbles: true }));
    }`);
    await until(`document.querySelector("#problem").textContent === "${problem}"`);
    console.log(`${Date.now() - began} ms: ${problem || "charted"}`);
  }
  assert.equal(await run(`JSON.parse(${savedGame}).guesses.length`), 90);
  await run(`document.querySelector("header button").click()`);
}

// The longest game's last guess has to be crossed through, and no other, however the browser is set.
async function strikeLastGuess(tab) {
  const { send, run, until } = tab;
  await openGame(tab, { seed: 7, guesses: Array(90).fill(50), is_playing: false });
  await run(`document.querySelector(".guess[aria-label^='Shades at 36%']").click()`);
  await until(`document.querySelector("dialog[open]") !== null`);
  const began = Date.now();
  await run(`document.querySelector("dialog[open] > .row button:last-child").click()`);
  await until(`document.querySelector(".slips") !== null`);
  console.log(`${Date.now() - began} ms: struck out`);
  assert.deepEqual(await run(`JSON.parse(${savedGame}).struck`), [89]);
  for (const setting of Object.keys(settings)) {
    await setBrowser(send, setting);
    const crossed = await run(`[...document.querySelectorAll(".guess")]
      .filter((it) => getComputedStyle(it).textDecorationLine === "line-through").map((it) => it.ariaLabel)`);
    assert.deepEqual(crossed, ["Shades at 36%: you guessed 50%, struck out"], `${setting}: it's crossed through`);
  }
}

async function play(tab) {
  const { send, run, until } = tab;
  await send("Emulation.setDeviceMetricsOverride", { width: 1100, height: 800, deviceScaleFactor: pixelRatio, mobile: false });
  await openGame(tab, { seed: 7, guesses: [], is_playing: true });

  const topics = new Set();
  for (const [set, taken] of [["light"], ["dark"], ["forced dark", "high contrast"]].entries()) {
    if (set > 0) await run(`document.querySelector("header .primary").click()`);
    for (let chart = 1; chart <= 30; chart++) {
      // The settings take turns by runs of five, each of which has every form.
      const setting = taken[Math.floor((chart - 1) / 5) % taken.length];
      await setBrowser(send, setting);
      await until(`document.querySelector(".count")?.textContent === "Chart ${chart} of 30"`);
      await run(`document.getAnimations().forEach((animation) => animation.finish())`);
      const name = await run(`document.querySelector(".chart").getAttribute("class")`);
      const box = await run(`document.querySelector(".chart").getBoundingClientRect().toJSON()`);
      const frame = Object.fromEntries(["x", "y", "width", "height"].map((side) => [side, Math.round(box[side])]));
      const { data } = await send("Page.captureScreenshot", { clip: { ...frame, scale: 1 }, optimizeForSpeed: true });
      const measured = await run(`(${measureMarks})("${data}", ${JSON.stringify(frame)}, ${pixelRatio})`);
      const percent = readChart(`${setting} ${chart}, ${name}`, measured);
      console.log(`${setting} ${chart}, ${name}: ${percent.toFixed(2)}%`);
      if (!name.includes("form-shades")) topics.add(name.match(/topic-\w+/)[0]);

      await run(`document.querySelector("#guess").focus()`);
      await send("Input.insertText", { text: `${Math.round(percent)}` });
      await until(`!document.querySelector("form .primary").disabled`);
      await run(`document.querySelector("form .primary").click()`);
    }

    await until(`document.querySelector(".guess") !== null`);
    const guesses = await run(`[...document.querySelectorAll(".guess")].map((it) => [it.ariaLabel, it.textContent])`);
    assert.equal(guesses.length, 30 * (set + 1));
    assert.deepEqual(guesses.filter(([, text]) => !text.endsWith("exact")), [], "the pixels show every ratio exactly");
  }
  assert.equal(topics.size, 6, "every topic's color was tried");
}

await inChromium(newProfile(), async (tab) => {
  await compareSettings(tab);
  await pasteTooMuch(tab);
  await strikeLastGuess(tab);
  await play(tab);
});
