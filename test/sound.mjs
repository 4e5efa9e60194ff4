#!/usr/bin/env node
// Listens to the built page, in a browser that allows no sound until a finger lifts or a key is
// pressed. Loudness is a share of full scale.
import assert from "node:assert/strict";
import { test } from "node:test";
import { setTimeout as sleep } from "node:timers/promises";
import { desktop, phone, with_game } from "./support/chromium.mjs";
import { flags, spy } from "./support/meter.mjs";

async function peak_over(tab, milliseconds) {
  await tab.run(() => heard.peak = 0);
  await sleep(milliseconds);
  return tab.run(() => heard.peak);
}

// His growth alone reaches 0.04, and a landing 0.2.
function expect_usual(peak) {
  assert.ok(0.1 < peak && peak < 0.4, `the peak was ${peak}`);
}

test("a first touch is silent, nothing bursts out as it lifts, and the next is heard", () =>
  with_game({ screen: phone, flags, spy }, async tab => {
    await tab.finger_down("#scene");
    assert.equal(await peak_over(tab, 3000), 0);
    await tab.finger_up();
    const peak = await peak_over(tab, 500);
    assert.ok(peak < 0.4, `the peak was ${peak}`);

    await tab.tap(".toolbar button", "Restart");
    await tab.finger_down("#scene");
    expect_usual(await peak_over(tab, 3000));
  }));

test("a first hold of Space is heard while it lasts", () =>
  with_game({ screen: desktop, flags, spy }, async tab => {
    await tab.key_down(" ");
    expect_usual(await peak_over(tab, 3000));
  }));

// He grows, cracks boards and lands in this hold, which the verdict ends before the finger lifts.
// It's on the big button, since an emulated finger clicks what's under it however long it was down.
test("no sound of a whole game waits for the speaker, and the next game is heard", () =>
  with_game({ screen: phone, flags, spy }, async tab => {
    await tab.finger_down("#charm");
    await tab.until(() => document.querySelector(".verdict") !== null);
    await tab.finger_up();
    assert.equal(await tab.run(() => heard.saved_up), 0);
    assert.equal(await peak_over(tab, 500), 0);

    await tab.tap(".verdict button", "Show me how");
    await tab.until(() => heard.peak > 0.1);
  }));

// A phone stops the speaker like this for a call. Each of these games is stopped in mid-sound.
for (const [sound, has_begun] of [
  ["his growth", () => heard.peak > 0],
  ["a crack", () => document.querySelector(".remark").textContent.startsWith("Crack!")],
  ["the fanfare", () => document.querySelector(".verdict") !== null],
]) {
  test(`if the speaker stops during ${sound}, nothing is left to play when it starts again`, () =>
    with_game({ screen: desktop, flags, spy }, async tab => {
      await tab.press("s");
      await tab.until(has_begun);
      await tab.run(() => {
        document.querySelector("[data-tip=Pause]").click();
        return speaker.suspend();
      });

      await sleep(500);
      await tab.run(() => speaker.resume());
      assert.equal(await peak_over(tab, 1000), 0);
    }));
}
