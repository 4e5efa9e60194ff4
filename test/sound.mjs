#!/usr/bin/env node
// Listens to the built page, in a browser that allows no sound until a finger lifts or a key is
// pressed. Loudness is a share of full scale.
import assert from "node:assert/strict";
import { test } from "node:test";
import { setTimeout as sleep } from "node:timers/promises";
import { desktop, phone, with_game } from "./support/chromium.mjs";

const flags = ["--autoplay-policy=document-user-activation-required"];

// Puts a meter between the page and the speaker.
function spy() {
  window.heard = { peak: 0 };
  window.AudioContext = class extends AudioContext {
    #meter = new AnalyserNode(this, { fftSize: 32768 });

    constructor(...options) {
      super(...options);
      this.#meter.connect(super.destination);
      const samples = new Float32Array(this.#meter.fftSize);
      setInterval(() => {
        this.#meter.getFloatTimeDomainData(samples);
        for (const sample of samples) heard.peak = Math.max(heard.peak, Math.abs(sample));
      }, 50);
    }

    get destination() { return this.#meter; }
  };
}

// The meter remembers about 0.7 s, so this hears a little of what came before too.
async function peak_over(tab, milliseconds) {
  await tab.run(() => heard.peak = 0);
  await sleep(milliseconds);
  return tab.run(() => heard.peak);
}

// His growth alone reaches 0.04, and a landing 0.2.
function expect_usual(peak) {
  assert.ok(0.1 < peak && peak < 0.4, `the peak was ${peak}`);
}

test("a first touch is silent, nothing bursts out as it lifts, and the next is heard", () =>
  with_game({ screen: phone, flags, spy }, async tab => {
    await tab.finger_down("#scene");
    assert.equal(await peak_over(tab, 3000), 0);
    await tab.finger_up();
    const peak = await peak_over(tab, 500);
    assert.ok(peak < 0.4, `the peak was ${peak}`);

    await tab.tap(".toolbar button", "Restart");
    await tab.finger_down("#scene");
    expect_usual(await peak_over(tab, 3000));
  }));

test("a first hold of Space is heard while it lasts", () =>
  with_game({ screen: desktop, flags, spy }, async tab => {
    await tab.key_down(" ");
    expect_usual(await peak_over(tab, 3000));
  }));
