#!/usr/bin/env node
// In every phase, each canvas comes back as it was after the browser has lost and restored it.
import assert from "node:assert/strict";
import { setTimeout as sleep } from "node:timers/promises";
import { becomesTrue, withChromium } from "./support/chromium.mjs";

// The crowd never keeps still, so of the stage this takes only the top of the cinema's screen.
function picturesOnPage() {
  return [...document.querySelectorAll("canvas")].map((canvas) => {
    const scale = canvas.width / 1200;
    const [x, y, width, height] = canvas.id == "stage"
      ? [700, 28, 432, 200].map((it) => Math.floor(it * scale))
      : [0, 0, canvas.width, canvas.height];
    const copy = Object.assign(document.createElement("canvas"), { width, height });
    copy.getContext("2d").drawImage(canvas, -x, -y);
    return { name: canvas.id || canvas.className || "village", picture: copy.toDataURL() };
  });
}

// Names the canvases that no longer have these pictures.
async function changedSince(tab, before) {
  const now = await tab.run(picturesOnPage);
  return before.filter((it, i) => it.picture != now[i].picture).map((it) => it.name);
}

// The strip takes a moment to close in or draw back.
async function settledPictures(tab) {
  let pictures;
  assert(await becomesTrue(async () => {
    pictures = await tab.run(picturesOnPage);
    await sleep(1000);
    return (await changedSince(tab, pictures)).length == 0;
  }), "the page never kept still");
  return pictures;
}

async function resetGraphics(browser, tab) {
  await tab.run(() => {
    window.awaited = new Set(document.querySelectorAll("canvas"));
    addEventListener("contextrestored", (event) => awaited.delete(event.target), true);
  });
  await browser.send("Browser.crashGpuProcess");
  assert(await becomesTrue(() => tab.run(() => awaited.size == 0)), "a canvas wasn't restored");
}

async function expectToSurviveResets(browser, tab) {
  const words = () => tab.run(() => document.body.innerText);
  const [pictures, wordsBefore] = [await settledPictures(tab), await words()];
  assert.equal(pictures.length, 15);

  // The second reset is for a canvas that would only come back once.
  for (const _ of [1, 2]) {
    await resetGraphics(browser, tab);
    await becomesTrue(async () => (await changedSince(tab, pictures)).length == 0);
    assert.deepEqual(await changedSince(tab, pictures), []);
    assert.equal(await words(), wordsBefore);
  }
}

const phases = {
  async waiting(browser, tab) {
    await expectToSurviveResets(browser, tab);
  },

  async paused(browser, tab) {
    await tab.keyDown(" ");
    await tab.waitFor("li .unhappy");
    const lamp = () => tab.run(() => document.querySelector(".lamp strong").innerText);
    assert(await becomesTrue(async () => (await lamp()) == "100%"));
    await tab.press("Escape");
    await tab.keyUp(" ");
    await expectToSurviveResets(browser, tab);

    await tab.keyDown(" ");
    await tab.waitFor("#stage[aria-label*='the pie fight']");
  },

  async over(browser, tab) {
    await tab.press(" ");
    await tab.waitFor("#gazette");
    await expectToSurviveResets(browser, tab);
  },
};

// Chromium gives up on a graphics process that keeps crashing, so each phase has a new browser.
for (const [name, check] of Object.entries(phases)) {
  console.log(name);
  await withChromium(async (browser) => {
    const tab = await browser.openTab();
    await tab.resize(800, 700);
    await tab.visit("/");
    await check(browser, tab);
  });
}
