#!/usr/bin/env node
// Takes the focus from the built page's window, while its tab stays in view.
import assert from "node:assert/strict";
import { test } from "node:test";
import { setTimeout as sleep } from "node:timers/promises";
import { with_game } from "./support/chromium.mjs";

// A frame is a window of its own, so the page's window loses the focus to it.
function focus_another_window() {
  const frame = document.body.appendChild(document.createElement("iframe"));
  frame.contentWindow.focus();
}

test("a hold ends when the window loses the focus, though its key is never let go", () =>
  with_game({}, async tab => {
    await tab.key_down(" ");
    await sleep(1000);
    await tab.run(focus_another_window);
    await tab.run(() => new Promise(requestAnimationFrame));
    const length = await tab.text(".length dd");
    assert.notEqual(length, "10.0 cm");

    await sleep(1000);
    assert.equal(await tab.run(() => document.visibilityState), "visible");
    assert.equal(await tab.text(".length dd"), length);
  }));
