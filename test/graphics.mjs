#!/usr/bin/env node
// Restarts Chromium's graphics under the built page, which wipes every canvas.
import assert from "node:assert/strict";
import { test } from "node:test";
import { setTimeout as sleep } from "node:timers/promises";
import { desktop, phone, with_game } from "./support/chromium.mjs";

// This draws on a GPU that's made in software, so the machine needs none.
const flags = ["--use-angle=swiftshader", "--enable-unsafe-swiftshader", "--ignore-gpu-blocklist"];

// Returns a frame after each canvas has been lost and restored.
async function restart_graphics(tab) {
  await tab.run(() => {
    window.wiped = new Set(document.querySelectorAll("canvas"));
    for (const it of wiped) it.addEventListener("contextrestored", () => wiped.delete(it), { once: true });
  });

  await tab.ask_browser("Browser.crashGpuProcess");
  await tab.until(() => wiped.size === 0);
  await tab.run(() => new Promise(requestAnimationFrame));
}

// Grows him to 12 cm in A Weak Spot, which cracks nothing, and pauses.
async function pause_at_12_cm(tab) {
  for (let taps = 0; taps < 20; taps++) await tab.press(" ");
  await tab.until(() => document.querySelector(".length dd").textContent === "12.0 cm");
  await tab.press("p");
  await sleep(200);
}

// These points are on the wall, the floor and the cupboard's back.
function room_colors() {
  const pen = new OffscreenCanvas(1280, 800).getContext("2d");
  pen.drawImage(document.querySelector("canvas"), 0, 0);
  return [[100, 450], [100, 790], [600, 280]].map(([x, y]) => [...pen.getImageData(x, y, 1, 1).data]);
}

test("the room comes back in a pause, and he's still paused at his length", () =>
  with_game({ flags }, async tab => {
    await pause_at_12_cm(tab);
    const before = await tab.run(room_colors);
    assert.ok(before.every(([, , , opacity]) => opacity === 255));
    await restart_graphics(tab);
    assert.deepEqual(await tab.run(room_colors), before);
    assert.deepEqual([await tab.text(".banner"), await tab.text(".length dd")], ["Paused", "12.0 cm"]);
  }));

async function screenshot(tab) {
  return (await tab.ask("Page.captureScreenshot")).data;
}

// This looks at what shows in the window, so it covers any layer that's added to the picture later.
for (const screen of [desktop, phone]) {
  test(`at ${screen.width} by ${screen.height}, all looks as it did after each restart`, () =>
    with_game({ screen, flags }, async tab => {
      await pause_at_12_cm(tab);

      // The desk has no canvas, and Chromium smooths its icons a shade differently after a restart.
      await tab.run(() => document.querySelector(".desk").style.opacity = 0);
      const before = await screenshot(tab);
      for (const restart of [1, 2]) {
        await restart_graphics(tab);
        assert.ok(await screenshot(tab) === before, `the picture changed at restart ${restart}`);
      }
    }));
}
