#!/usr/bin/env node
// Leaves the page and comes back to it, with the browser's own Back and Forward.
import assert from "node:assert/strict";
import { test } from "node:test";
import { draws, open } from "./chromium.mjs";
import { keepWholeTune } from "./signer.mjs";

const laptop = { width: 1280, height: 800 };

const click = ({ run }, label) =>
  run((player, label) => (player.click(label), player.frame(0)), label);

const play = ({ run }, rounds) =>
  run(async (player, rounds) => {
    for (let round = 0; round < rounds; round++) {
      player.point(30);
      await player.wait(250);
      player.point(-170);
      await player.wait(750);
    }
  }, rounds);

const key = ({ send }, type, key) => send("Input.dispatchKeyEvent", { type, key });

const wait = ({ run }, milliseconds) => run((player, time) => player.wait(time), milliseconds);

async function sign({ send, run }, text) {
  await run(() => (document.querySelector("input").focus(), document.execCommand("selectAll")));
  await send("Input.insertText", { text });
}

// `words` is left out unless the field is on the page.
const look = ({ run }) =>
  run(async (player) => {
    await player.frame(0);
    const [, place, notes] = player.description.match(/ the (.+), with (\d+) of 64/);
    const isWaiting = Boolean(document.querySelector(".welcome"));
    const field = document.querySelector("input");
    return { place, notes: Number(notes), isWaiting, ...(field && { words: field.value }) };
  });

async function openAgain({ leave, reload }) {
  await leave();
  await reload();
}

async function twice({ go }, step) {
  await go(step);
  await go(step);
}

test("going Back to an earlier visit finds the print that was finished and signed since", () =>
  open(laptop, async (page) => {
    await click(page, "Begin");
    await play(page, 3);
    await openAgain(page);
    await click(page, "Carry on");
    await play(page, 29);
    await wait(page, 6000);
    await sign(page, "Rosa");
    await twice(page, -1);
    assert.deepEqual(await look(page), { place: "lake", notes: 64, isWaiting: true });

    const signed = { place: "lake", notes: 64, isWaiting: false, words: "Rosa" };
    await click(page, "Carry on");
    assert.deepEqual(await look(page), signed);
    for (const arrow of ["ArrowRight", "ArrowLeft"]) {
      await key(page, "keyDown", arrow);
      await wait(page, 500);
      await key(page, "keyUp", arrow);
    }

    await openAgain(page);
    await click(page, "Carry on");
    assert.deepEqual(await look(page), signed);
  }));

test("a new tune is found by going Back, and what's added to it there by going Forward", () =>
  open(laptop, async (page) => {
    await click(page, "Begin");
    await play(page, 3);
    await openAgain(page);
    for (const label of ["Carry on", "New tune", "Start again"]) await click(page, label);
    await play(page, 1);
    await twice(page, -1);
    assert.deepEqual(await look(page), { place: "salt flat", notes: 2, isWaiting: true });
    await click(page, "Carry on");
    await play(page, 1);
    await twice(page, 1);
    assert.deepEqual(await look(page), { place: "salt flat", notes: 4, isWaiting: true });
  }));

test("a visit carries on as it was if the tune hasn't changed since", () =>
  open(laptop, async (page) => {
    await click(page, "Begin");
    await play(page, 1);
    await openAgain(page);
    await page.go(-2);
    assert.deepEqual(await look(page), { place: "lake", notes: 2, isWaiting: false });
  }));

test("a visit carries on with the notes that the browser refused to store", () =>
  open(laptop, async (page) => {
    await click(page, "Begin");
    await play(page, 1);
    await page.run(fillStorage);
    await play(page, 2);
    await openAgain(page);
    await click(page, "Carry on");
    await play(page, 1);
    await page.go(-2);
    assert.deepEqual(await look(page), { place: "lake", notes: 6, isWaiting: false });
  }));

function fillStorage() {
  for (let size = 2 ** 23; size >= 1; size /= 2) {
    try {
      sessionStorage.padding = (sessionStorage.padding ?? "") + "x".repeat(size);
    } catch {
      // There may be room for less.
    }
  }
}

test("a visit that's overtaken drops its question and its ink, and looks as after a reload", () =>
  open(laptop, async (page) => {
    const picture = () => page.run((player) => player.canvas.toDataURL());
    await page.run(keepWholeTune, "lake");
    await page.reload();
    for (const label of ["Carry on", "Listen", "New tune"]) await click(page, label);
    await wait(page, 2000);
    await openAgain(page);
    await page.run(() => (sessionStorage.bookmark = sessionStorage.bookmark.replaceAll(".4", ".1")));
    await page.reload();
    const reloaded = await picture();
    await page.go(-2);
    await wait(page, 500);
    assert(await page.run((player) => player.now > 2000), "the visit wasn't kept alive");
    assert.equal(await page.run(() => document.querySelector("dialog[open]")), null);
    assert((await picture()) === reloaded, "the picture differs");
  }));

test("a duplicate of the tab has a tune of its own", () =>
  open(laptop, async (page) => {
    await click(page, "Begin");
    await play(page, 1);
    await page.reload();
    const duplicate = "window.other = window.open(location.href), 0";
    await page.send("Runtime.evaluate", { expression: duplicate, userGesture: true });
    await page.run(async () => {
      for (const label of ["Carry on", "New tune", "Start again"]) {
        const find = () =>
          [...other.document.querySelectorAll("button")].find((it) => it.textContent === label);
        while (!find()) await new Promise((resolve) => setTimeout(resolve, 10));
        find().click();
      }
      while (!other.sessionStorage.bookmark.includes("salt_flat")) {
        await new Promise((resolve) => setTimeout(resolve, 10));
      }
      other.close();
    });
    await page.reload();
    assert.deepEqual(await look(page), { place: "lake", notes: 2, isWaiting: true });
  }));

const nextPlace = { lake: "salt flat", "salt flat": "gorge", gorge: "lake" };

// The first two walks keep to a finished print, and the others start new tunes too.
for (const seed of [1, 2, 3, 4]) {
  test(`wherever a walk through the history arrives, the tune is as it was left (${seed})`, () =>
    open({ width: 640, height: 464 }, async (page) => {
      const draw = draws(seed);
      await page.run(keepWholeTune, "lake");
      await page.reload();
      let tune = { place: "lake", notes: 64, words: "" };
      const lastSeen = new Map();

      for (let visit = 0; visit < 12; visit++) {
        const entry = await wander(page, draw);
        const { isWaiting, place, notes } = await look(page);
        assert.deepEqual([place, notes], [tune.place, tune.notes]);
        assert(isWaiting || lastSeen.get(entry) === tune, "a tune that has changed didn't wait");
        if (isWaiting) await click(page, notes ? "Carry on" : "Begin");
        assert.deepEqual(await look(page), { ...tune, isWaiting: false });

        const choice = draw(4);
        if (choice === 0 && seed > 2) {
          await click(page, "New tune");
          if (notes) await click(page, "Start again");
          tune = { place: nextPlace[place], notes: 0 };
        } else if (choice > 1 && notes === 64) {
          tune = { ...tune, words: `Rosa ${visit}` };
          await sign(page, tune.words);
        } else if (choice > 1) {
          tune = { place, notes: notes + 2 };
          await play(page, 1);
          await wait(page, 250);
        }
        lastSeen.set(entry, tune);
      }
    }));
}

// Moves about the tab's history until the page shows again, and gives the id of that entry.
async function wander({ send, reload, leave, go }, draw) {
  for (let moves = 0; ; moves++) {
    const { currentIndex, entries } = await send("Page.getNavigationHistory");
    const { id, url } = entries[currentIndex];
    if (moves > 0 && url.endsWith("/")) return id;

    // The first entry is the blank tab.
    const ways = [reload, leave, () => leave("127.0.0.1")];
    for (const steps of [-2, -2, -1, 1, 2, 2]) {
      if (currentIndex + steps > 0 && entries[currentIndex + steps]) ways.push(() => go(steps));
    }
    await ways[draw(ways.length)]();
  }
}
