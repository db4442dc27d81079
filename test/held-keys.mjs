#!/usr/bin/env node
// Lets go of an arrow where the page can't hear it.
import assert from "node:assert/strict";
import { test } from "node:test";
import { isDeepStrictEqual } from "node:util";
import { open } from "./helpers/chromium.mjs";
import { click, key, look, play, wait } from "./helpers/steps.mjs";
import { openKept } from "./helpers/tunes.mjs";

// Lets time pass, and fails if you run out of air.
async function breathe(page, seconds) {
  for (let second = 0; second < seconds; second++) {
    await wait(page, 1000);
    assert.doesNotMatch(await page.run((player) => player.advice), /air/);
  }
}

test("an arrow that's held as you go Back isn't held when you come Forward", () =>
  open({ width: 1280, height: 800 }, async (page) => {
    await page.leave();
    await page.openAddress();
    await click(page, "Begin");
    await play(page, 1);
    await key(page, "keyDown", "ArrowRight");
    await wait(page, 500);
    assert.equal((await look(page)).notes, 3);
    await page.go(-1);
    await key(page, "keyUp", "ArrowRight");
    await page.go(1);
    assert.equal((await look(page)).isWaiting, false, "the visit wasn't kept alive");

    await page.run((player) => player.point(-860));
    await breathe(page, 7);
    assert.equal((await look(page)).notes, 4);
    await key(page, "keyDown", "ArrowLeft");
    await wait(page, 500);
    await key(page, "keyUp", "ArrowLeft");
    await breathe(page, 8);
    assert.equal((await look(page)).notes, 4);
  }));

const fire = ({ run }, target, type) =>
  run((_, [target, type]) => {
    const hearer = { window, document, canvas: player.canvas }[target];
    hearer.dispatchEvent(new Event(type, { bubbles: true }));
  }, [target, type]);

// After each of these, a browser may never say that the key came up.
const interruptions = {
  "leaving the page": async ({ leave, go }) => (await leave(), go(-1)),
  "another window": (page) => fire(page, "window", "blur"),
  "a hidden tab": (page) => fire(page, "document", "visibilitychange"),
  "the browser's menu": (page) => fire(page, "canvas", "contextmenu"),
  "a Mac's Command key": (page) => key(page, "keyDown", "Meta"),
};

// Holds an arrow until `end`, and then lets time pass and taps another. It gives the tune that's
// kept, and where the pipers are.
async function holdUntil(page, end, arrow) {
  await openKept(page, { setting: "lake" });
  await key(page, "keyDown", arrow);
  await wait(page, 500);
  await end(page);
  await wait(page, 1500);
  await key(page, "keyDown", "ArrowDown");
  await key(page, "keyUp", "ArrowDown");
  return page.run(async (player) => {
    player.watchPress();
    await player.wait(500);
    const { calls, answers } = JSON.parse(sessionStorage.bookmark);
    return { calls, answers, positions: player.printed.frame.map(({ points }) => points[0][0]) };
  });
}

for (const arrow of ["ArrowRight", "ArrowLeft", "ArrowUp"]) {
  test(`${arrow} does no more after any interruption than if it had been let go`, () =>
    open({ width: 640, height: 464 }, async (page) => {
      const expected = await holdUntil(page, () => key(page, "keyUp", arrow), arrow);
      const stuck = [];
      for (const [name, interrupt] of Object.entries(interruptions)) {
        const found = await holdUntil(page, interrupt, arrow);
        if (!isDeepStrictEqual(found, expected)) stuck.push(name);
      }
      assert.deepEqual(stuck, []);
    }));
}
