#!/usr/bin/env node
// Two real windows save at once: one wins Monday, while the other moves Black Tuesday's lever.
// Whether two saves meet is down to chance, so pass a number of tries for a longer run.
import assert from "node:assert/strict";
import { setTimeout as sleep } from "node:timers/promises";
import { withTab } from "./support/chromium.mjs";
import { click, handle, pressIn, textOf, visit } from "./support/page.mjs";

const tries = Number(process.argv[2] ?? 3);

const leverOf = tab => tab.run(lever => document.querySelector(lever).getAttribute("transform"), handle("Lever"));

async function race(winner, rigger, address, slowdown) {
  for (const tab of [winner, rigger]) await visit(tab, address);
  await click(rigger, "Oct. 29");
  await click(rigger, "Show me a way");
  for (const name of ["Pulley", "Hat stand 2"]) await pressIn(winner, name, "Enter");
  await rigger.send("Emulation.setCPUThrottlingRate", { rate: slowdown });
  for (const label of ["Hurry", "Start the ticker"]) await click(winner, label);

  // The bill of fare counts the seconds of lunch.
  for (let presses = 0; await textOf(winner, ".wings h3 small") !== "0 s to go"; presses++) {
    assert(presses < 9000, "lunch didn't end");
    await Promise.all([pressIn(rigger, "Lever", presses % 2 ? "ArrowRight" : "ArrowLeft"), sleep(33)]);
  }

  // This takes the lever to where no earlier save had it.
  await pressIn(rigger, "Lever", "ArrowUp");
  await rigger.send("Emulation.setCPUThrottlingRate", { rate: 1 });
  const lever = await leverOf(rigger);
  assert.match(lever, /^translate\(8[67]0 460\)$/);

  for (const tab of [rigger, winner]) {
    await visit(tab, address);
    assert.equal(await textOf(tab, ".tickets [role=tab]:first-child .record"), "★ 12 yd", "Monday's star was lost");
    await click(tab, "Oct. 29");
    assert.equal(await leverOf(tab), lever, "Black Tuesday's rig was lost");
  }
}

// The first try is at full speed. Slowing the rigger makes the saves likelier to meet.
for (let tried = 0; tried < tries; tried++) {
  await withTab(async (tab, address, openWindow) => race(tab, await openWindow(), address, tried % 3 ? 4 : 1));
}
