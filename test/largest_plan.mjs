#!/usr/bin/env node
// Plans jobs of 600 pieces in the built page, in Chromium. A step fails if it takes over a minute.
import assert from "node:assert/strict";
import { withSite } from "./support/chromium.mjs";

const bay = [
  [8.4, 1900], [9.7, 2200], [11.9, 2700], [7.1, 600], [7.5, 650], [5.7, 500], [6.8, 550], [5.6, 220],
  [4.6, 180], [3.5, 140], [12.6, 3300], [8.6, 390], [7.8, 350], [7.4, 190], [7.4, 190], [7.4, 190],
];
const stand = {
  name: "Stand",
  site: {},
  trailers: [[1, {}]],
  pieces: Array.from({ length: 600 }, (_, i) => ({ mark: `B${i + 1}`, length: bay[i % 16][0], weight: bay[i % 16][1] })),
};

// The search has most to weigh when no two trailers are alike, and the last can carry nothing.
const unlike = Array.from({ length: 59 }, (_, i) => [
  i + 1,
  { max_weight: 9000 + 100 * i, across: 1 + (i % 4), max_layers: 1 + (i % 7) },
]);
const mixed = { ...stand, site: { bays: 4 }, trailers: [...unlike, [60, { max_length: 3 }]] };

// Every fifth piece is loaded, so the new loads have to keep giving up bays. Each of those trailers
// has two pieces, and shares the site with one other.
const keptCount = 60;
const keptPlace = (k) => ({ trailer: 60 + 2 * Math.floor(k / 4) + [0, 1, 1, 0][k % 4], layer: 1 });
const partlyLoaded = {
  ...mixed,
  trailers: [...unlike, ...Array.from({ length: keptCount }, (_, i) => [60 + i, {}]), [120, { max_length: 3 }]],
  pieces: mixed.pieces.map((piece, i) => (i % 5 == 0 ? { ...piece, place: keptPlace(i / 5) } : piece)),
};

async function open(startBrowser, job) {
  const page = await startBrowser();
  const unloaded = job.pieces.filter((piece) => !piece.place).length;
  await page.openJob(job, `#unloaded li:nth-child(${unloaded})`);
  return page;
}

const clean = ".scoreboard:not(:has(.bad))";
const underWay = ".planning progress:not([value='0'])";

await withSite(async (startBrowser) => {
  const { run, texts, click, undo, step } = await open(startBrowser, stand);
  const plan = () => click("Plan clean loads");
  const messages = async () => (await texts(".toast")).join("\n");
  const unloadedFigure = async () => (await texts(".figure"))[4];
  const ended = "main:not(:has(.planning))";

  await step("starting", plan, underWay);
  await step("stopping", () => click("Stop"), ended);
  assert.match(await messages(), /Planning was stopped/);
  assert.equal(await unloadedFigure(), "600");
  assert.equal((await texts(".trailer")).length, 1);
  assert.equal((await texts("[aria-label=Undo]:disabled")).length, 1);

  await step("starting again", plan, underWay);
  const edit = `document.querySelector(".piece").dispatchEvent(new MouseEvent("dblclick", { bubbles: true }))`;
  await step("opening a form meanwhile", () => run(edit), "#weight");
  await run(`weight.value = "1901"; weight.dispatchEvent(new Event("input", { bubbles: true }))`);
  await step("changing a weight", () => click("Save"), ended);
  assert.match(await messages(), /The job changed/);
  assert.match((await texts(".piece"))[0], /1,901 kg/);
  assert.equal(await unloadedFigure(), "600");
  await step("undoing", undo, "[aria-label=Undo]:disabled");

  await step("planning the stand", plan, clean);
  assert((await texts(".trailer")).length <= 45);
  await step("starting a second plan", plan, underWay);
  await step("finishing it", () => {}, ended);
  assert.match(await messages(), /already clean/);
});

await withSite(async (startBrowser) => {
  const { click, step } = await open(startBrowser, mixed);
  await step("planning on 60 unlike trailers", () => click("Plan clean loads"), clean);
});

await withSite(async (startBrowser) => {
  const { run, texts, click, step, send } = await open(startBrowser, partlyLoaded);
  const keptLoads = async () => (await texts(".trailer .layers")).slice(unlike.length, unlike.length + keptCount);
  const before = await keptLoads();
  await step("ticking the box", () => run(`document.querySelector("[type=checkbox]").click()`), ":checked");
  await step("planning around 60 kept trailers", () => click("Plan clean loads"), clean);
  assert.deepEqual(await keptLoads(), before);
  assert.match((await texts(".toast")).join("\n"), /60 were kept/);
  await step("reloading", () => send("Page.reload"), "[type=checkbox]:not(:checked)");
});
