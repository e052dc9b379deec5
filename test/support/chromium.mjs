// Serves the built page, and drives Chromium through it, for the scripts in test/.
import assert from "node:assert/strict";
import { spawn } from "node:child_process";
import { mkdtempSync, readFileSync, rmSync } from "node:fs";
import { createServer } from "node:http";
import { tmpdir } from "node:os";
import { extname, join } from "node:path";
import { setTimeout as sleep } from "node:timers/promises";

// Gives `test` a function that starts a browser. They all use one profile, so only one runs at once.
export async function withSite(test) {
  const server = createServer((request, response) => {
    const path = request.url === "/" ? "index.html" : request.url;
    try {
      const body = readFileSync(join(process.env.SITE, path));
      const type = { ".html": "text/html", ".js": "text/javascript" }[extname(path)];
      response.writeHead(200, { "content-type": type ?? "application/octet-stream" }).end(body);
    } catch {
      response.writeHead(404).end();
    }
  });
  await new Promise((resolve) => server.listen(0, "127.0.0.1", resolve));
  const url = `http://127.0.0.1:${server.address().port}/`;
  const profile = mkdtempSync(join(tmpdir(), "load-order-"));

  let browser;
  try {
    await test(async () => (browser = await startBrowser(url, profile)));
  } finally {
    await browser?.close();
    server.close();
    rmSync(profile, { recursive: true, force: true, maxRetries: 5 });
  }
}

async function startBrowser(url, profile) {
  const browser = spawn(
    process.env.CHROME_PATH ?? "chromium",
    ["--headless", "--no-sandbox", "--remote-debugging-pipe", `--user-data-dir=${profile}`],
    // It's detached so that it has a process group of its own, for `kill`.
    { stdio: ["ignore", "ignore", "ignore", "pipe", "pipe"], timeout: 240_000, detached: true },
  );
  const closed = new Promise((resolve) => browser.on("close", resolve));

  // Chromium's debugging protocol sends JSON messages that each end in a zero byte.
  const waiting = [];
  let unread = "";
  browser.stdio[4].setEncoding("utf8").on("data", (text) => {
    const messages = (unread + text).split("\0");
    unread = messages.pop();
    for (const { id, result } of messages.map((message) => JSON.parse(message))) waiting[id]?.(result);
  });

  function call(method, params, sessionId) {
    const reply = new Promise((resolve) => {
      const id = waiting.push(resolve) - 1;
      browser.stdio[3].write(JSON.stringify({ id, method, params, sessionId }) + "\0");
    });
    return Promise.race([reply, closed.then(() => ({ isClosed: true }))]);
  }

  const { targetId } = await call("Target.createTarget", { url: "about:blank" });
  const { sessionId } = await call("Target.attachToTarget", { targetId, flatten: true });
  const send = (method, params = {}) => call(method, params, sessionId);

  async function run(expression) {
    const reply = await send("Runtime.evaluate", { expression, returnByValue: true });
    assert(!reply?.isClosed, "the browser ran out of time");
    return reply?.result.value;
  }

  const visit = () => send("Page.navigate", { url });
  const texts = (selector) => run(`[...document.querySelectorAll("${selector}")].map(e => e.innerText)`);
  const click = (label) =>
    run(`[...document.querySelectorAll("button")].find(e => e.innerText.trim() == "${label}").click()`);
  const undo = () => run(`document.querySelector("[aria-label=Undo]").click()`);

  // Takes a step, and waits until the page has an element that matches the selector.
  async function step(name, act, selector) {
    const start = Date.now();
    await act();
    while (!(await texts(selector))?.length) {
      if (Date.now() - start > 60_000) assert.fail(`${name} never finished: ${await texts("body")}`);
      await sleep(20);
    }

    console.log(`${name}: ${Date.now() - start} ms`);
  }

  // Opens the page with this job, and waits for the selector. The job goes in the store of older
  // versions, which the page reads until its first change. That one is plain local storage, so a
  // script can write it, while today's store is Stet's own and is also copied to IndexedDB.
  async function openJob(job, selector) {
    await step("first visit", visit, ".trailer");
    await run(`localStorage.job = ${JSON.stringify(JSON.stringify(job))}`);
    await step("opening", visit, selector);
  }

  async function close() {
    call("Browser.close");
    await closed;
  }

  // Ends the browser and its helpers with no time to save, as a crash would.
  async function kill() {
    process.kill(-browser.pid, "SIGKILL");
    await closed;
  }

  return { send, run, visit, texts, click, undo, step, openJob, close, kill };
}
