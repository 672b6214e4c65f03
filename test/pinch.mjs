#!/usr/bin/env node
// The water keeps a pinch for itself, so if one enlarged the page, the toolbar could be lost for
// good. A Stet test's tab doesn't show whether the page was enlarged.
import assert from "node:assert/strict";
import { withChromium } from "./chromium.mjs";

const beside = (at, pixels) => ({ x: at.x + pixels, y: at.y });

// The fingers begin and end this many pixels on each side of `at`.
function pinch(page, at, from, to) {
  return page.touch([beside(at, -from), beside(at, -to)], [beside(at, from), beside(at, to)]);
}

async function tap(page, selector) {
  const at = await page.middleOf(selector);
  await page.touch([at, at]);
}

async function expectUsualSize(page, after) {
  assert.equal(await page.read("visualViewport.scale"), 1, `the page is enlarged after ${after}`);
}

async function theToolbarIsInSightAfterAPinch(page) {
  for (const [keys, part, closer] of [
    [["3", "x", "1"], ".follow-card > svg", ".follow-card button"],
    [["e"], ".chart svg", ".experiment .icon"],
    [["?"], "dialog p", null],
    [[], ".toolbar", null],
  ]) {
    await page.press(...keys);
    const at = await page.middleOf(part);
    for (let k = 0; k < 2; k++) await pinch(page, at, 15, 70);
    await page.read(`document.querySelector('${closer ?? "dialog .primary"}')?.click()`);
    await page.until("!document.querySelector('.follow-card, .experiment, dialog')");
    for (let k = 0; k < 3; k++) await pinch(page, { x: 195, y: 400 }, 90, 15);
    await expectUsualSize(page, `a pinch on ${part}`);
  }
}

// Whether all of one element is between the top and the bottom of another.
const shows = (inner, outer) => `((inner, outer) => outer.top <= inner.top && inner.bottom <= outer.bottom)(
  ...['${inner}', '${outer}'].map((part) => document.querySelector(part).getBoundingClientRect()))`;

async function aFingerScrollsThePanelAndTheHelp(page) {
  for (const [opener, box, end] of [
    ["#experiment-switch", ".experiment", ".dyed button"],
    [".toolbar > :last-child", "dialog", "dialog .primary"],
  ]) {
    await tap(page, opener);
    const at = await page.middleOf(box);
    assert(!(await page.read(shows(end, box))), `${box} has nothing to scroll to`);
    for (let k = 0; k < 4; k++) await page.touch([{ ...at, y: at.y + 130 }, { ...at, y: at.y - 130 }]);
    await page.until(shows(end, box));
  }
}

// A point on each kind of thing that a finger can land on, with that kind's name.
const places = `(() => {
  const name = (element) => element.tagName + [...element.classList].map((word) => "." + word).join("");
  const found = new Map();
  for (let y = 4; y < innerHeight; y += 8) {
    for (let x = 8; x < innerWidth - 8; x += 8) {
      const [left, right] = [x - 3, x + 3].map((finger) => document.elementFromPoint(finger, y));
      if (left === right) found.set(name(left.parentElement ?? left) + " > " + name(left), { x, y });
    }
  }

  return [...found];
})()`;

async function noPinchEnlargesThePage(page, spread) {
  const tried = new Set();
  for (const [keys, part] of [[["p"], ".heading"], [["3", "x", "1", "e"], ".follow-card"], [["?"], "dialog"]]) {
    await page.press(...keys);
    await page.middleOf(part);
    for (const [name, at] of await page.read(places)) {
      if (tried.has(name)) continue;
      tried.add(name);
      await spread(page, at);
      await expectUsualSize(page, `${spread.name} on ${name}`);
    }
  }

  assert(tried.size > 20, `only ${tried.size} places were tried`);
}

const twoFingers = (page, at) => pinch(page, at, 3, 120);

async function aTouchpad(page, at) {
  await page.send("Input.synthesizePinchGesture", { ...at, scaleFactor: 2, relativeSpeed: 5000, gestureSourceType: "mouse" });
  await page.settle();
}

// A browser can be set to let every page be enlarged, whatever the page asks for.
async function aPinchOnTheWaterUndoesWhatTheBrowserForced(page) {
  await page.send("Emulation.setPageScaleFactor", { pageScaleFactor: 3 });
  await page.until("visualViewport.scale === 3");
  await page.settle();
  for (let k = 0; k < 3; k++) await pinch(page, { x: 195, y: 600 }, 180, 20);
  await expectUsualSize(page, "three pinches on the water");

  await pinch(page, { x: 195, y: 600 }, 20, 180);
  await expectUsualSize(page, "the water has its pinches back");
}

await withChromium(async (openPond) => {
  await aFingerScrollsThePanelAndTheHelp(await openPond(390, 800));
  await theToolbarIsInSightAfterAPinch(await openPond(390, 800));
  await aPinchOnTheWaterUndoesWhatTheBrowserForced(await openPond(390, 800));
  await noPinchEnlargesThePage(await openPond(390, 800), twoFingers);
  await noPinchEnlargesThePage(await openPond(800, 390), twoFingers);
  await noPinchEnlargesThePage(await openPond(1000, 700, { isPhone: false }), aTouchpad);
});
