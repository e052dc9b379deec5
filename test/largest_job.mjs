#!/usr/bin/env node
// Opens the built page in Chromium with a job of the largest size, 600 pieces, and goes through its
// screens. It checks the figures, and prints how long each step took.
import assert from "node:assert/strict";
import { spawn } from "node:child_process";
import { mkdtempSync, readFileSync, rmSync } from "node:fs";
import { createServer } from "node:http";
import { tmpdir } from "node:os";
import { extname, join } from "node:path";

// Fifty trailers are each loaded upside down, in four layers of three. So the first piece on each is
// buried under nine others, which all go on the ground.
const job = {
  name: "Whole bowl",
  site: {},
  trailers: Array.from({ length: 50 }, (_, i) => [i + 1, {}]),
  pieces: Array.from({ length: 600 }, (_, i) => ({
    mark: `B${i + 1}`,
    weight: 1000.1,
    length: 10,
    place: { trailer: Math.floor(i / 12) + 1, layer: Math.floor((i % 12) / 3) + 1 },
  })),
};

const server = createServer((request, response) => {
  const path = request.url === "/" ? "index.html" : request.url;
  try {
    const body = readFileSync(join(process.env.SITE, path));
    const type = { ".html": "text/html", ".js": "text/javascript" }[extname(path)];
    response.writeHead(200, { "content-type": type ?? "application/octet-stream" }).end(body);
  } catch {
    response.writeHead(404).end();
  }
});
await new Promise((resolve) => server.listen(0, "127.0.0.1", resolve));
const url = `http://127.0.0.1:${server.address().port}/`;

const profile = mkdtempSync(join(tmpdir(), "largest-job-"));
const browser = spawn(
  process.env.CHROME_PATH ?? "chromium",
  ["--headless", "--no-sandbox", "--remote-debugging-pipe", `--user-data-dir=${profile}`],
  { stdio: ["ignore", "ignore", "ignore", "pipe", "pipe"], timeout: 240_000 },
);
const closed = new Promise((resolve) => browser.on("close", resolve));

// Chromium's debugging protocol sends JSON messages that each end in a zero byte.
const waiting = [];
let unread = "";
browser.stdio[4].setEncoding("utf8").on("data", (text) => {
  const messages = (unread + text).split("\0");
  unread = messages.pop();
  for (const { id, result } of messages.map((message) => JSON.parse(message))) waiting[id]?.(result);
});

function send(method, params, sessionId) {
  const reply = new Promise((resolve) => {
    const id = waiting.push(resolve) - 1;
    browser.stdio[3].write(JSON.stringify({ id, method, params, sessionId }) + "\0");
  });
  return Promise.race([reply, closed.then(() => ({ isClosed: true }))]);
}

const { targetId } = await send("Target.createTarget", { url: "about:blank" });
const { sessionId } = await send("Target.attachToTarget", { targetId, flatten: true });

async function run(expression) {
  const reply = await send("Runtime.evaluate", { expression, returnByValue: true }, sessionId);
  assert(!reply?.isClosed, "the browser ran out of time");
  return reply?.result.value;
}

const visit = () => send("Page.navigate", { url }, sessionId);
const texts = (selector) => run(`[...document.querySelectorAll("${selector}")].map(e => e.innerText)`);
const click = (label) =>
  run(`[...document.querySelectorAll("button")].find(e => e.innerText.trim() == "${label}").click()`);

// Takes a step, and waits until the page has an element that matches the selector.
async function step(name, act, selector) {
  const start = Date.now();
  await act();
  while (!(await texts(selector))?.length) {
    if (Date.now() - start > 60_000) assert.fail(`${name} never finished: ${await texts("body")}`);
    await new Promise((resolve) => setTimeout(resolve, 20));
  }

  console.log(`${name}: ${Date.now() - start} ms`);
}

try {
  await step("first visit", visit, ".trailer");
  await run(`localStorage.job = ${JSON.stringify(JSON.stringify(job))}`);
  await step("opening", visit, "#trailer-50");
  assert.deepEqual(await texts(".figure"), ["50", "450", "90 m", "0", "0", "0"]);
  assert.deepEqual(await texts(".weight strong"), Array(50).fill("12,001.2 kg"));

  await step("suggestions", () => {}, "#suggestions li");
  await step("playing", () => click("Play unloading"), ".scene");
  await step("first lift", () => click("Play"), ".scene .down");
  await step("sheets", () => click("Print sheets"), "#sheet-50");
  assert.equal((await texts(".sheet tbody tr")).length, 600);
  const { data } = await send("Page.printToPDF", {}, sessionId);
  assert.equal(atob(data).match(/\/Type \/Page\b/g).length, 50, "each trailer prints on one page");

  await step("trailers", () => click("Load trailers"), "#trailer-50");
  await step("loading in order", () => click("Load all in lifting order"), ".toast");
  assert.deepEqual(await texts(".figure"), ["0", "0", "0 m", "0", "0", "0"]);
} finally {
  send("Browser.close");
  await closed;
  server.close();
  rmSync(profile, { recursive: true, force: true, maxRetries: 5 });
}
