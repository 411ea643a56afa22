#!/usr/bin/env node
// The clock stands still while she's away, in the ways that only a real browser has. Set
// SECONDS_AWAY to stay away for longer than she has to decide.
import assert from "node:assert/strict";
import { test } from "node:test";
import { setTimeout as sleep } from "node:timers/promises";
import { withTab } from "./support/chromium.mjs";
import { afternoonRescue } from "./support/rounds.mjs";

const stayAway = () => sleep(1000 * Number(process.env.SECONDS_AWAY ?? 5));

// Each of these leaves, stays away and comes back.
const absences = {
  async "at another address, and then Back"(tab) {
    await tab.run(() => { window.wasKept = true; });
    await tab.visit("/elsewhere");
    await stayAway();
    await tab.run(() => history.back());
    await tab.until(() => window.wasKept);
  },

  async "with the tab frozen"(tab) {
    await tab.send("Page.setWebLifecycleState", { state: "frozen" });
    await stayAway();
    await tab.send("Page.setWebLifecycleState", { state: "active" });
    await tab.send("Emulation.setFocusEmulationEnabled", { enabled: true });
  },

  // No event says that a computer has gone to sleep.
  async "with the page stopped, and not told"(tab) {
    await tab.send("Debugger.enable");
    await tab.send("Debugger.pause");
    await stayAway();
    await tab.send("Debugger.disable");
  },
};

async function secondsLeft(tab) {
  const [minutes, seconds] = (await tab.texts("[role=timer] b"))[0].split(":").map(Number);
  return minutes * 60 + seconds;
}

for (const [way, beAway] of Object.entries(absences)) {
  test(`she loses no time ${way}`, () => withTab(async (tab) => {
    await tab.openDrill(afternoonRescue, 7);
    await tab.click("Go live");
    await tab.until(() => document.querySelector("[role=timer] b").textContent <= "1:13");
    const before = await secondsLeft(tab);
    await beAway(tab);

    // This gives the clock a tick in which to go wrong.
    await sleep(200);
    const after = await secondsLeft(tab);
    assert.ok(before - 1 <= after && after <= before, `she had ${before} seconds, and has ${after}`);

    await tab.until((was) => document.querySelector("[role=timer] b").textContent < was, (await tab.texts("[role=timer] b"))[0]);
    await tab.click("Short");
    await tab.answer("0:47");
    assert.deepEqual(await tab.texts(".annotation strong"), ["Out at 60:00"]);
    assert.equal((await tab.texts(".climbed")).length, 8);
  }));
}
