// What a player does to the page, and what can be read from it.
import assert from "node:assert/strict";
import { setTimeout as sleep } from "node:timers/promises";

export const handle = name => `.handle[aria-label="${name}"]`;

export function textOf(tab, selector) {
  return tab.run(selector => document.querySelector(selector)?.textContent, selector);
}

// Opens the page, or opens it again, and waits until it's drawn.
export async function visit(tab, address) {
  // A tab takes keys only while it seems to have the focus.
  await tab.send("Emulation.setFocusEmulationEnabled", { enabled: true });

  // Otherwise the page that's being left could be taken for the new one.
  await tab.run(() => document.body.replaceChildren());
  await tab.send("Page.navigate", { url: address });
  for (let waits = 0; !await tab.run(() => !!document.querySelector(".scene")); waits++) {
    assert(waits < 600, "the page didn't open");
    await sleep(100);
  }
}

// Clicks the first button whose words begin with the label.
export function click(tab, label) {
  return tab.run(label => {
    [...document.querySelectorAll("button")].find(it => it.textContent.startsWith(label)).click();
  }, label);
}

// Presses a key on the piece of furniture that has this name.
export async function pressIn(tab, name, key) {
  await tab.run(piece => document.querySelector(piece).focus(), handle(name));
  for (const type of ["keyDown", "keyUp"]) await tab.send("Input.dispatchKeyEvent", { type, key });
}
