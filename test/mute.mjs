#!/usr/bin/env node
// Listens to a whole game of the built page with the sound off, and then to one with it on.
import assert from "node:assert/strict";
import { test } from "node:test";
import { setTimeout as sleep } from "node:timers/promises";
import { desktop, with_game } from "./support/chromium.mjs";
import { flags, spy } from "./support/meter.mjs";

// Holds Space for 3 s from a fresh start, and returns the peak until a second after the verdict.
async function peak_of_a_game(tab) {
  await tab.run(() => heard.peak = 0);
  await tab.press("r");
  await tab.key_down(" ");
  await sleep(3000);
  await tab.key_up(" ");
  await tab.until(() => document.querySelector(".verdict h2")?.textContent === "Splash!");
  await sleep(1000);
  return tab.run(() => heard.peak);
}

test("a muted game is silent to the end of its fanfare, and is heard once it's unmuted", () =>
  with_game({ screen: desktop, flags, spy }, async tab => {
    await tab.press("m");
    assert.equal(await peak_of_a_game(tab), 0);
    await tab.press("m");
    const peak = await peak_of_a_game(tab);
    assert.ok(peak > 0.1, `the peak was ${peak}`);
  }));
