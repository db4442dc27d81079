#!/usr/bin/env node
// Leaves the page and comes back to it, with the browser's own Back and Forward.
import assert from "node:assert/strict";
import { test } from "node:test";
import { open } from "./helpers/chromium.mjs";
import { sign } from "./helpers/field.mjs";
import { click, key, look, play, wait } from "./helpers/steps.mjs";
import { openKept, wholeTune } from "./helpers/tunes.mjs";

const laptop = { width: 1280, height: 800 };

async function openAgain({ leave, openAddress }) {
  await leave();
  await openAddress();
}

async function twice({ go }, step) {
  await go(step);
  await go(step);
}

test("going Back to an earlier visit finds the print that was finished and signed since", () =>
  open(laptop, async (page) => {
    await click(page, "Begin");
    await play(page, 3);
    await openAgain(page);
    await click(page, "Carry on");
    await play(page, 29);
    await wait(page, 6000);
    await sign(page, "Rosa");
    await twice(page, -1);
    assert.deepEqual(await look(page), { setting: "lake", notes: 64, isWaiting: true });

    const signed = { setting: "lake", notes: 64, isWaiting: false, words: "Rosa" };
    await click(page, "Carry on");
    assert.deepEqual(await look(page), signed);
    for (const arrow of ["ArrowRight", "ArrowLeft"]) {
      await key(page, "keyDown", arrow);
      await wait(page, 500);
      await key(page, "keyUp", arrow);
    }

    await openAgain(page);
    await click(page, "Carry on");
    assert.deepEqual(await look(page), signed);
  }));

test("a new tune is found by going Back, and what's added to it there by going Forward", () =>
  open(laptop, async (page) => {
    await click(page, "Begin");
    await play(page, 3);
    await openAgain(page);
    for (const label of ["Carry on", "New tune", "Start again"]) await click(page, label);
    await play(page, 1);
    await twice(page, -1);
    assert.deepEqual(await look(page), { setting: "salt flat", notes: 2, isWaiting: true });
    await click(page, "Carry on");
    await play(page, 1);
    await twice(page, 1);
    assert.deepEqual(await look(page), { setting: "salt flat", notes: 4, isWaiting: true });
  }));

test("a visit carries on as it was if the tune hasn't changed since", () =>
  open(laptop, async (page) => {
    await click(page, "Begin");
    await play(page, 1);
    await openAgain(page);
    await page.go(-2);
    assert.deepEqual(await look(page), { setting: "lake", notes: 2, isWaiting: false });
  }));

test("a visit carries on with the notes that the browser refused to store", () =>
  open(laptop, async (page) => {
    await click(page, "Begin");
    await play(page, 1);
    await page.run(fillStorage, "sessionStorage");
    await play(page, 2);
    await openAgain(page);
    await click(page, "Carry on");
    await play(page, 1);
    await page.go(-2);
    assert.deepEqual(await look(page), { setting: "lake", notes: 6, isWaiting: false });
  }));

test("a reload finds the latest notes in the tab's storage, if the site's is full", () =>
  open(laptop, async (page) => {
    await click(page, "Begin");
    await play(page, 1);
    await page.reload();
    await click(page, "Carry on");
    await play(page, 1);
    await page.run(fillStorage, "localStorage");
    await play(page, 2);
    await page.reload();
    assert.deepEqual(await look(page), { setting: "lake", notes: 8, isWaiting: true });
  }));

function fillStorage(_, name) {
  const storage = window[name];
  for (let size = 2 ** 23; size >= 1; size /= 2) {
    try {
      storage.padding = (storage.padding ?? "") + "x".repeat(size);
    } catch {
      // There may be room for less.
    }
  }
}

test("a visit that's overtaken drops its question and its ink, and looks as after a reload", () =>
  open(laptop, async (page) => {
    const picture = () => page.run((player) => player.canvas.toDataURL());
    await openKept(page, wholeTune());
    for (const label of ["Carry on", "Listen", "New tune"]) await click(page, label);
    await wait(page, 2000);
    await openAgain(page);

    // This is the same tune, played further down the hill.
    await page.run(() => {
      sessionStorage.bookmark = sessionStorage.bookmark.replaceAll('"spot":0.4', '"spot":0.1');
    });
    await page.openAddress();
    const reloaded = await picture();
    await page.go(-2);
    await wait(page, 500);
    assert(await page.run((player) => player.now > 2000), "the visit wasn't kept alive");
    assert.equal(await page.run(() => document.querySelector("dialog[open]")), null);
    assert((await picture()) === reloaded, "the picture differs");
  }));

test("a duplicate of the tab has a tune of its own", () =>
  open(laptop, async (page) => {
    await click(page, "Begin");
    await play(page, 1);
    await page.openAddress();
    const duplicate = "window.other = window.open(location.href), 0";
    await page.send("Runtime.evaluate", { expression: duplicate, userGesture: true });
    await page.run(async () => {
      for (const label of ["Carry on", "New tune", "Start again"]) {
        const find = () =>
          [...other.document.querySelectorAll("button")].find((it) => it.textContent === label);
        while (!find()) await new Promise((resolve) => setTimeout(resolve, 10));
        find().click();
      }
      while (!other.sessionStorage.bookmark.includes("salt_flat")) {
        await new Promise((resolve) => setTimeout(resolve, 10));
      }
      other.close();
    });
    await page.openAddress();
    assert.deepEqual(await look(page), { setting: "lake", notes: 2, isWaiting: true });
  }));
