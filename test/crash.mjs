#!/usr/bin/env node
// Kills the browser in the middle of some work, and checks that the work is there afterward.
import { setTimeout as sleep } from "node:timers/promises";
import { withSite } from "./support/chromium.mjs";

await withSite(async (startBrowser) => {
  const before = await startBrowser();
  await before.step("first visit", before.visit, "#trailer-3");

  // Chromium writes plain local storage out after five seconds, and then only once a minute. So the
  // first change is given time to be written, and the second would still be waiting.
  await before.step("first change", () => before.click("Add a trailer"), "#trailer-4");
  await sleep(7000);
  await before.step("second change", () => before.click("Add a trailer"), "#trailer-5");
  await sleep(7000);
  await before.kill();

  const after = await startBrowser();
  await after.step("getting both changes back", after.visit, "#trailer-5");
});
