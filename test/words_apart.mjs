#!/usr/bin/env node
// The header's words, the buttons and the gauges are whole and apart, at any default font from 16
// to 20 pixels, and the page never scrolls sideways.
import assert from "node:assert/strict";
import { withChromium } from "./support/chromium.mjs";

// This runs in the page. It measures the words themselves, since they can spill out of their boxes.
function faultsOnPage() {
  const linesOf = (element) => {
    const range = document.createRange();
    range.selectNodeContents(element);
    return [...range.getClientRects()].filter((line) => line.width > 0);
  };
  const isWithin = (inner, outer) => inner.left > outer.left - 0.5 && inner.right < outer.right + 0.5;
  const areApart = (a, b, gap) => Math.max(a.left - b.right, b.left - a.right) > gap - 0.5
    || Math.max(a.top - b.bottom, b.top - a.bottom) > -0.5;

  const faults = [];
  const { clientWidth, scrollWidth } = document.documentElement;
  if (scrollWidth > clientWidth) faults.push("the page scrolls sideways");

  const selector = "h1, .progress, .billing, button, .gauge span, .gauge strong";
  const parts = [...document.querySelectorAll(selector)].map((element) => {
    const name = `"${element.ariaLabel ?? element.textContent}"`;
    const [lines, isButton] = [linesOf(element), element.matches("button")];
    const boxes = isButton ? [element.getBoundingClientRect()] : lines;
    const room = element.closest("button, .gauge, main").getBoundingClientRect();
    const isWhole = lines.every((line) => isWithin(line, room))
      && boxes.every((box) => isWithin(box, { left: 0, right: clientWidth }));
    if (!isWhole) faults.push(`${name} isn't whole`);
    return { name, boxes, isButton };
  });

  for (const [i, a] of parts.entries()) {
    for (const b of parts.slice(i + 1)) {
      const gap = a.isButton && b.isButton ? 0 : 4;
      if (!a.boxes.every((one) => b.boxes.every((other) => areApart(one, other, gap)))) {
        faults.push(`${a.name} touches ${b.name}`);
      }
    }
  }
  return faults;
}

const fullHouse = { stars: Array(12).fill(5), had_cramp: false };
const firstNight = { stars: [5, 5, 5, ...Array(6).fill(null), 5, 5, 5], had_cramp: false };

// With this, festival 9934 opens at night 4, and the best and the stars so far have three digits.
const ledger = {
  kept: { number: 9934, nights: [firstNight, fullHouse, fullHouse], earlier_nights: 0 },
  best_total: 270,
  tallies: [[9934, 3]],
};

// The show stalls to its end, so that there's a best score and a paper.
async function openFinishedShow(browser, address, billing, hasTouch) {
  const tab = await browser.openTab({ hasTouch });
  await tab.resize(360, 700);
  await tab.visit("/");
  await tab.run((it) => localStorage.setItem("pedal-cinema-festivals", it), JSON.stringify(ledger));
  await tab.visit(address);
  await tab.press(" ");
  await tab.waitFor("#gazette");
  assert.equal(await tab.run(() => document.querySelector(".billing").textContent), billing);
  return tab;
}

const faults = [];

async function check(tab, device, font, [width, height]) {
  await tab.send("Page.setFontSizes", { fontSizes: { standard: font } });
  await tab.resize(width, height);
  const seen = () => [innerWidth, innerHeight, getComputedStyle(document.documentElement).fontSize];
  assert.deepEqual(await tab.run(seen), [width, height, `${font}px`]);
  for (const fault of await tab.run(faultsOnPage)) {
    faults.push(`${device}, ${width}x${height}, font ${font}: ${fault}`);
  }
}

// No gauge ever has a wider reading than these.
function showWidestReadings() {
  const readings = ["Cramp!", "30.0 fps", "64% dim", "12 of 12"];
  document.querySelectorAll(".gauge strong").forEach((it, i) => it.textContent = readings[i]);
}

// The numbers are the same on every run.
let seed = 1;

function draw(low, high) {
  seed = seed * 48271 % 2147483647;
  return low + seed % (high - low + 1);
}

function drawWindow() {
  const width = draw(320, 1300);
  return [width, draw(width < 560 ? 500 : 300, 900)];
}

// These are the smallest of each layout, and some tablets.
const windows = [
  [320, 500], [560, 300], [700, 520], [700, 1080], [712, 1138], [820, 1106], [960, 670], [1024, 700],
];

await withChromium(async (browser) => {
  for (const device of ["touch", "mouse"]) {
    for (const [address, billing] of [
      ["/", "Film No. 1 · Best short: 12 stars"],
      ["/?film=9934&length=festival", "Festival No. 9934 · Best festival: 270 stars"],
    ]) {
      const tab = await openFinishedShow(browser, address, billing, device == "touch");
      for (const font of [16, 20]) {
        for (const size of windows) await check(tab, device, font, size);
      }

      // Starting over brings back the pedal and the guest list.
      if (address == "/") await tab.run(() => document.querySelector(".poster button").click());
      await tab.run(showWidestReadings);
      for (const size of windows) await check(tab, device, 20, size);
      for (let i = 0; i < 40; i++) await check(tab, device, draw(16, 20), drawWindow());
      await tab.close();
    }
  }
});

assert(faults.length == 0, `${faults.length} faults, such as:\n${faults.slice(0, 20).join("\n")}`);
