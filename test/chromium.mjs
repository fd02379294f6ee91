// Serves the built site, and opens it in Chromium, for the scripts beside this file.
import assert from "node:assert/strict";
import { spawn } from "node:child_process";
import { once } from "node:events";
import fs from "node:fs";
import http from "node:http";
import os from "node:os";
import path from "node:path";

const types = { ".html": "text/html", ".js": "text/javascript", ".css": "text/css", ".svg": "image/svg+xml" };
const server = http.createServer((request, response) => {
  const file = path.join(process.env.SITE, request.url === "/" ? "index.html" : path.normalize(request.url));
  if (!fs.existsSync(file)) return response.writeHead(404).end();
  response.writeHead(200, { "content-type": types[path.extname(file)] ?? "" }).end(fs.readFileSync(file));
});
await once(server.listen(0, "127.0.0.1").unref(), "listening");
export const siteUrl = `http://127.0.0.1:${server.address().port}/`;

// A profile is the folder where Chromium keeps what a site has saved.
export function newProfile() {
  const profile = fs.mkdtempSync(path.join(os.tmpdir(), "chart-fools-"));
  process.on("exit", () => fs.rmSync(profile, { recursive: true, force: true, maxRetries: 10 }));
  return profile;
}

// Gives `steps` a blank tab. Then all of Chromium's processes are killed, with no time to save.
export async function inChromium(profile, steps) {
  // Chromium's sandbox won't start for root. It only ever loads this site.
  const flags = ["--headless", "--remote-debugging-pipe", "--force-color-profile=srgb", `--user-data-dir=${profile}`];
  if (process.getuid() === 0) flags.push("--no-sandbox");
  const chromium = spawn(process.env.CHROME_PATH ?? "chromium", flags, {
    stdio: ["ignore", "ignore", "ignore", "pipe", "pipe"],
    timeout: 300_000,
    detached: true,
  });
  const exited = once(chromium, "exit");
  try {
    return await Promise.race([openTab(chromium).then(steps), exited.then(() => assert.fail("Chromium stopped early"))]);
  } finally {
    if (chromium.exitCode === null && chromium.signalCode === null) process.kill(-chromium.pid, "SIGKILL");
    await exited;
  }
}

// Speaks the DevTools protocol to a new tab, over Chromium's pipe.
async function openTab(chromium) {
  const waiting = new Map();
  let unread = "", lastId = 0, sessionId;
  // A pipe may be reset as Chromium is killed. If that's too early, `inChromium` says so.
  for (const pipe of chromium.stdio.slice(3)) pipe.on("error", () => {});
  chromium.stdio[4].setEncoding("utf8").on("data", (text) => {
    const messages = (unread + text).split("\0");
    unread = messages.pop();
    for (const message of messages.map((it) => JSON.parse(it))) waiting.get(message.id)?.(message);
  });
  const send = (method, params) =>
    new Promise((resolve, reject) => {
      waiting.set(++lastId, ({ result, error }) => (error ? reject(new Error(`${method}: ${error.message}`)) : resolve(result)));
      chromium.stdio[3].write(`${JSON.stringify({ id: lastId, sessionId, method, params })}\0`);
    });
  async function run(expression) {
    const reply = await send("Runtime.evaluate", { expression, awaitPromise: true, returnByValue: true });
    assert(!reply.exceptionDetails, reply.result.description);
    return reply.result.value;
  }
  async function until(condition) {
    for (const deadline = Date.now() + 30_000; !(await run(condition)); ) {
      assert(Date.now() < deadline, `it never came true that ${condition}`);
      await new Promise((resolve) => setTimeout(resolve, 10));
    }
  }
  const { targetId } = await send("Target.createTarget", { url: "about:blank" });
  ({ sessionId } = await send("Target.attachToTarget", { targetId, flatten: true }));
  await send("Page.enable");
  return { send, run, until };
}
