// Takes the page through the states that a style sheet could tell apart, on several screens.
import assert from "node:assert/strict";
import { withTab } from "./chromium.mjs";
import * as page from "./page.mjs";

const screens = [
  { name: "a desktop", width: 1440, height: 900, scale: 1, playsEveryDay: true },
  {
    name: "a phone", width: 390, height: 1100, scale: 3,
    media: { "prefers-color-scheme": "dark", "prefers-reduced-motion": "reduce" },
  },
  { name: "a screen that every @media rule matches", width: 800, height: 1400, scale: 1.5, matchesAll: true },
];

// Calls `look(tab, isClose)` after every step and frame. Pictures are slow, so `isClose` says when
// one is worth taking. `tab.screen` is the screen that's being toured.
export async function tour(look) {
  for (const screen of screens) {
    await withTab(async (tab, address) => {
      await open(tab, address, screen);
      await perform({ ...tab, screen }, look);
    });
  }
}

// Returns a PNG, in base64, of a part of the room that's given in the picture's own units.
export async function photograph(tab, { x, y, width, height }) {
  const [from, to] = [await onScreen(tab, x, y), await onScreen(tab, x + width, y + height)];
  const clip = { ...from, width: to.x - from.x, height: to.y - from.y, scale: 1 };
  return (await tab.send("Page.captureScreenshot", { clip })).data;
}

// Whether an animation, which could do its work between two looks, is on, in or around an element.
export function isAnimated(tab, selector) {
  return tab.run(selector => document.getAnimations().some(({ effect: { target } }) =>
    target.closest(selector) || target.querySelector(selector)), selector);
}

function onScreen(tab, x, y) {
  return tab.run((x, y) => {
    const spot = new DOMPoint(x, y).matrixTransform(document.querySelector(".scene").getScreenCTM());
    return { x: Math.round(spot.x), y: Math.round(spot.y) };
  }, x, y);
}

// This runs in the page, which then gets a frame only from `nextFrame`, a quarter of a second on.
function holdFrames() {
  const waiting = new Map();
  let now = 0, asked = 0;
  window.requestAnimationFrame = draw => (waiting.set(++asked, draw), asked);
  window.cancelAnimationFrame = id => waiting.delete(id);
  window.nextFrame = () => {
    const due = [...waiting.values()];
    waiting.clear();
    now += 250;
    for (const draw of due) draw(now);
    return new Promise(drawn => setTimeout(drawn));
  };
}

function matchAllMedia() {
  const widen = ({ media, cssRules = [] }) => {
    if (media) media.mediaText = "all";
    for (const rule of cssRules) widen(rule);
  };
  for (const sheet of document.styleSheets) widen(sheet);
}

async function open(tab, address, { width, height, scale, media = {}, matchesAll }) {
  const features = Object.entries(media).map(([name, value]) => ({ name, value }));
  await tab.send("Emulation.setDeviceMetricsOverride", { width, height, deviceScaleFactor: scale, mobile: false });
  await tab.send("Emulation.setEmulatedMedia", { features });
  await tab.send("Page.enable");
  await tab.send("Page.addScriptToEvaluateOnNewDocument", { source: `(${holdFrames})()` });
  await page.visit(tab, address);
  if (matchesAll) await tab.run(matchAllMedia);

  // In a wide font a record makes its ticket taller, and pictures can't be compared once the stage
  // has moved by part of a pixel.
  await tab.run(() => void (document.querySelector(".tickets").style.height = "60px"));
}

async function perform(tab, look) {
  let lastState;
  async function frame(when, isClose = true) {
    // A style sheet goes by the classes that are on the page, so a change in those is looked at too.
    const state = await tab.run(async () => {
      await nextFrame();
      return [...new Set([...document.querySelectorAll("[class]")].flatMap(it => [...it.classList]))].sort().join();
    });
    await look(tab, isClose || state !== lastState).catch(error => {
      throw new Error(`On ${tab.screen.name}, ${when}: ${error.message}`);
    });
    lastState = state;
  }

  async function click(...labels) {
    for (const label of labels) {
      await page.click(tab, label);
      await frame(`after ${label}`);
    }
  }

  async function toggle(...names) {
    for (const name of names) {
      await page.pressIn(tab, name, "Enter");
      await frame(`after Enter on ${name}`);
    }
  }

  async function mouse(type, x, y) {
    const button = type === "mouseMoved" ? "none" : "left";
    await tab.send("Input.dispatchMouseEvent", { type, button, ...await onScreen(tab, x, y) });
    await frame(`after ${type} at ${x}, ${y}`);
  }

  async function play(rig, expected, framesToAPicture = 12) {
    await click("Start the ticker");
    let verdict;
    for (let count = 1; !verdict && count < 400; count++) {
      await frame(`in frame ${count} of ${rig}`, count % framesToAPicture === 0);
      verdict = await page.textOf(tab, ".notice h2");
    }

    assert.equal(verdict, expected, `${rig} ended as ${verdict}`);
    await click("Back to the rigging");
  }

  await frame("as the page opens");
  await play("Monday's opening rig", "Informed", 4);

  // The pointer holds the tape and then a hat stand, and comes to rest on his face.
  for (const [x, y] of [[600, 370], [770, 500]]) {
    for (const type of ["mouseMoved", "mousePressed", "mouseReleased"]) await mouse(type, x, y);
  }

  await mouse("mouseMoved", 1046, 343);

  // On the way to a rig that wins, this passes one that's too long.
  await toggle("Hat stand 1", "Hat stand 1", "Hat stand 2", "Pulley", "Hat stand 2");
  await click("Sound", "Hurry");
  await play("the player's own rig", "Uninformed");

  await click("Oct. 24");
  await toggle("Hat stand 1", "Ceiling fan 1", "Ceiling fan 2", "Hat stand 2");
  await play("a rig that collapses", "Informed");

  for (const date of tab.screen.playsEveryDay ? [21, 22, 23, 24, 25, 28, 29] : []) {
    await click(`Oct. ${date}`, "Show me a way");
    await play(`the house's rig for Oct. ${date}`, "Uninformed");
  }
}
