#!/usr/bin/env node
// Crashes Chromium's graphics process, so that it loses and restores the page's canvases.
import assert from "node:assert/strict";
import { becomesTrue, withChromium } from "./support/chromium.mjs";

async function resetGraphics(browser, tab) {
  await tab.run(() => {
    window.awaited = new Set(document.querySelectorAll("canvas"));
    addEventListener("contextrestored", (event) => awaited.delete(event.target), true);
  });
  await browser.send("Browser.crashGpuProcess");
  assert(await becomesTrue(() => tab.run(() => awaited.size == 0)), "a canvas wasn't restored");
}

await withChromium(async (browser) => {
  const tab = await browser.openTab();
  await tab.resize(800, 700);
  await tab.visit("/");
  const pictures = () => tab.run(() => {
    return [...document.querySelectorAll("canvas[aria-hidden]")].map((it) => it.toDataURL());
  });
  const before = await pictures();
  assert.equal(before.length, 13);

  await resetGraphics(browser, tab);
  const isAsBefore = async () => (await pictures()).join() == before.join();
  assert(await becomesTrue(isAsBefore), "the village and the portraits didn't come back");
});
