#!/usr/bin/env node
// His expression never changes, whatever any style sheet says.
import assert from "node:assert/strict";
import { isAnimated, photograph, tour } from "./support/tour.mjs";

// This is all inside his outline, so nothing behind him shows in it.
const features = { x: 1036, y: 328, width: 48, height: 48 };

// Returns the properties that can shape, move, paint or hide each feature, as the browser has worked
// them out.
function faceStyles() {
  const families = [
    "d", "transform", "translate", "rotate", "scale", "offset", "zoom", "fill", "stroke", "marker", "paint",
    "vector", "outline", "filter", "mix", "opacity", "visibility", "display", "clip", "mask",
  ];
  const parts = [...document.querySelectorAll(".face, .face *")];
  const names = [...getComputedStyle(parts[0])].filter(name => families.includes(name.split("-")[0]));
  return Object.fromEntries(parts.flatMap((part, at) => {
    const style = getComputedStyle(part);
    return names.map(name => [`${name} of part ${at} (${part.classList})`, style.getPropertyValue(name)]);
  }));
}

let composed;
const portraits = new Map();

await tour(async (tab, isClose) => {
  const styles = await tab.run(faceStyles);
  composed ??= styles;
  for (const [name, was] of Object.entries(composed)) {
    assert.equal(styles[name], was, `in his face, the ${name} went from ${was} to ${styles[name]}`);
  }

  assert(!await isAnimated(tab, ".face"), "his face is animated");
  if (!isClose) return;

  // A picture also shows what's laid over him, or done to the whole stage.
  const portrait = await photograph(tab, features);
  if (!portraits.has(tab.screen)) portraits.set(tab.screen, portrait);
  assert(portrait === portraits.get(tab.screen), "his face doesn't look as it did when the page opened");
});
