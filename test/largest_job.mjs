#!/usr/bin/env node
// Opens the built page in Chromium with a job of the largest size, 600 pieces, and goes through its
// screens. It checks the figures, and prints how long each step took.
import assert from "node:assert/strict";
import { setTimeout as sleep } from "node:timers/promises";
import { withSite } from "./support/chromium.mjs";

// Fifty trailers are each loaded upside down, in four layers of three. So the first piece on each is
// buried under nine others, which all go on the ground.
const job = {
  name: "Whole bowl",
  site: {},
  trailers: Array.from({ length: 50 }, (_, i) => [i + 1, {}]),
  pieces: Array.from({ length: 600 }, (_, i) => ({
    mark: `B${i + 1}`,
    weight: 1000.1,
    length: 10,
    place: { trailer: Math.floor(i / 12) + 1, layer: Math.floor((i % 12) / 3) + 1 },
  })),
};

await withSite(async (startBrowser) => {
  const { send, run, texts, click, undo, step, openJob } = await startBrowser();
  await openJob(job, "#trailer-50");
  assert.deepEqual(await texts(".figure"), ["50", "450", "90 m", "0", "0", "0"]);
  assert.deepEqual(await texts(".weight strong"), Array(50).fill("12,001.2 kg"));

  await step("suggestions", () => {}, "#suggestions li");
  await step("playing", () => click("Play unloading"), ".scene");
  await step("first lift", () => click("Play"), ".scene .down");
  await step("sheets", () => click("Print sheets"), "#sheet-50");
  assert.equal((await texts(".sheet tbody tr")).length, 600);
  const { data } = await send("Page.printToPDF");
  assert.equal(atob(data).match(/\/Type \/Page\b/g).length, 50, "each trailer prints on one page");

  await step("trailers", () => click("Load trailers"), "#trailer-50");

  // The mouse jumps and lets go at once, so the page has no frame in which to catch up.
  const corner = (selector) => run(`document.querySelector("${selector}").getBoundingClientRect().toJSON()`);
  const mouse = (type, { x, y }) => send("Input.dispatchMouseEvent", { type, x: x + 10, y: y + 10, button: "left" });
  await send("Emulation.setDeviceMetricsOverride", { width: 1400, height: 900, deviceScaleFactor: 1, mobile: false });
  const [from, to] = [await corner("[aria-label='Move B10']"), await corner("#trailer-3 h2")];
  const flick = () => Promise.all([mouse("mousePressed", from), mouse("mouseMoved", to), mouse("mouseReleased", to)]);
  await step("dragging", flick, "[aria-label='Trailer 3, layer 5'] [aria-label='Move B10']");
  await step("undoing it", undo, "#suggestions li");

  await step("exchanging", () => click("Make all that help"), "#suggestions [role=status]");
  while ((await texts("#suggestions p"))[0].startsWith("Found 0 ")) await sleep(20);
  await step("stopping", () => click("Stop"), ".toast");
  assert.match((await texts(".toast"))[0], /^Made [1-9]\d* exchanges?\./);
  assert(Number((await texts(".figure"))[1]) < 450, "the exchanges that were made save lifts");
  await step("undoing", undo, "[aria-label=Undo]:disabled");
  assert.deepEqual(await texts(".figure"), ["50", "450", "90 m", "0", "0", "0"]);

  await step("loading in order", () => click("Load all in lifting order"), ".scoreboard:not(:has(.bad))");
  assert.deepEqual(await texts(".figure"), ["0", "0", "0 m", "0", "0", "0"]);
});
