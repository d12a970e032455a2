#!/usr/bin/env node
// The fatal quotation is red, and no other is, whatever any style sheet says.
import assert from "node:assert/strict";
import { isAnimated, photograph, tour } from "./support/tour.mjs";

const isRed = ([red, green, blue, alpha = 1]) => red >= 192 && Math.max(green, blue) <= 64 && alpha === 1;
const isPale = ([red, green, blue, alpha = 1]) => Math.min(red, green, blue) >= 160 && alpha === 1;
const share = (colors, test) => colors.filter(test).length / colors.length;

const inks = [
  [".fatal .strip", "stroke", isRed],
  [".fatal textPath", "fill", isPale],
  [".strip:not(.fatal *)", "stroke", isPale],
  [".ruinous", "background-color", isRed],
  [".ruinous", "color", isPale],
];

function computedColors(inks) {
  return inks.map(([selector, name]) =>
    [...document.querySelectorAll(selector)].map(it => getComputedStyle(it).getPropertyValue(name)));
}

// Returns spots all over the fatal yard, but for those that a hook or his hand is drawn over.
function spotsOnYard() {
  const yard = document.querySelector(".fatal .strip");
  const hooks = [...document.querySelectorAll(".handle")].map(it => it.transform.baseVal[0].matrix);
  const covers = [[958, 414], ...hooks.map(({ e, f }) => [e, f])];
  const spots = [];
  for (let along = 2; along < yard?.getTotalLength() - 2; along += 2) {
    const [at, next] = [yard.getPointAtLength(along), yard.getPointAtLength(along + 1)];
    for (const off of [-6, -3, 0, 3, 6]) spots.push([at.x + (next.y - at.y) * off, at.y - (next.x - at.x) * off]);
  }

  return spots.filter(([x, y]) => covers.every(cover => Math.hypot(x - cover[0], y - cover[1]) > 22));
}

async function colorsAt(spots, png, box) {
  const picture = await createImageBitmap(new Blob([Uint8Array.from(atob(png), it => it.charCodeAt(0))]));
  const pen = new OffscreenCanvas(picture.width, picture.height).getContext("2d");
  pen.drawImage(picture, 0, 0);
  return spots.map(([x, y]) => {
    const [left, top] = [(x - box.x) / box.width * picture.width, (y - box.y) / box.height * picture.height];
    return [...pen.getImageData(left, top, 1, 1).data.slice(0, 3)];
  });
}

function boxAround(spots) {
  const [xs, ys] = [spots.map(([x]) => x), spots.map(([, y]) => y)];
  const [x, y] = [Math.min(...xs) - 4, Math.min(...ys) - 4];
  return { x, y, width: Math.max(...xs) + 4 - x, height: Math.max(...ys) + 4 - y };
}

const unseen = new Set([...inks, "a whole yard"]);

await tour(async (tab, isClose) => {
  for (const [at, colors] of (await tab.run(computedColors, inks)).entries()) {
    const [selector, name, isRight] = inks[at];
    for (const color of colors) {
      assert(isRight(color.match(/[\d.]+/g)?.map(Number) ?? []), `the ${name} of ${selector} is ${color}`);
      unseen.delete(inks[at]);
    }
  }

  assert(!await isAnimated(tab, ".fatal"), "the fatal yard is animated");
  if (!isClose) return;

  // A picture also shows a yard that's faded, thinned, filtered or covered. A whole one has 350 spots.
  const spots = await tab.run(spotsOnYard);
  if (spots.length < 100) return;
  const box = boxAround(spots);
  const colors = await tab.run(colorsAt, spots, await photograph(tab, box), box);

  // The price's letters can take up nearly half of the spots.
  assert(share(colors, isRed) > 0.4, "the fatal yard doesn't look red");
  if (spots.length < 300) return;
  assert(share(colors, isPale) > 0.02, "the fatal yard's price doesn't show");
  unseen.delete("a whole yard");
});

assert.deepEqual([...unseen], [], "the tour never showed these");
