#!/usr/bin/env node
// Lets go of an arrow where the page can't hear it.
import assert from "node:assert/strict";
import { test } from "node:test";
import { open } from "./chromium.mjs";
import { click, key, look, play, wait } from "./steps.mjs";

// Lets time pass, and fails if you run out of air.
async function breathe(page, seconds) {
  for (let second = 0; second < seconds; second++) {
    await wait(page, 1000);
    assert.doesNotMatch(await page.run(() => document.querySelector("footer p").innerText), /air/);
  }
}

test("an arrow that's held as you go Back isn't held when you come Forward", () =>
  open({ width: 1280, height: 800 }, async (page) => {
    await page.leave();
    await page.reload();
    await click(page, "Begin");
    await play(page, 1);
    await key(page, "keyDown", "ArrowRight");
    await wait(page, 500);
    assert.equal((await look(page)).notes, 3);
    await page.go(-1);
    await key(page, "keyUp", "ArrowRight");
    await page.go(1);
    assert.equal((await look(page)).isWaiting, false, "the visit wasn't kept alive");

    await page.run((player) => player.point(-860));
    await breathe(page, 7);
    assert.equal((await look(page)).notes, 4);
    await key(page, "keyDown", "ArrowLeft");
    await wait(page, 500);
    await key(page, "keyUp", "ArrowLeft");
    await breathe(page, 8);
    assert.equal((await look(page)).notes, 4);
  }));
