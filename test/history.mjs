#!/usr/bin/env node
// Leaves the page and comes back to it, with the browser's own Back and Forward.
import assert from "node:assert/strict";
import { test } from "node:test";
import { open } from "./chromium.mjs";

const laptop = { width: 1280, height: 800 };

const click = ({ run }, label) =>
  run((player, label) => (player.click(label), player.frame(0)), label);

const play = ({ run }, rounds) =>
  run(async (player, rounds) => {
    for (let round = 0; round < rounds; round++) {
      player.point(30);
      await player.wait(250);
      player.point(-170);
      await player.wait(750);
    }
  }, rounds);

const key = ({ send }, type, key) => send("Input.dispatchKeyEvent", { type, key });

const wait = ({ run }, milliseconds) => run((player, time) => player.wait(time), milliseconds);

async function sign({ send, run }, text) {
  await run(() => (document.querySelector("input").focus(), document.execCommand("selectAll")));
  await send("Input.insertText", { text });
}

// `words` is left out unless the field is on the page.
const look = ({ run }) =>
  run(async (player) => {
    await player.frame(0);
    const [, place, notes] = player.description.match(/ the (.+), with (\d+) of 64/);
    const isWaiting = Boolean(document.querySelector(".welcome"));
    const field = document.querySelector("input");
    return { place, notes: Number(notes), isWaiting, ...(field && { words: field.value }) };
  });

async function openAgain({ leave, reload }) {
  await leave();
  await reload();
}

test("going Back to an earlier visit finds the print that was finished and signed since", () =>
  open(laptop, async (page) => {
    await click(page, "Begin");
    await play(page, 3);
    await openAgain(page);
    await click(page, "Carry on");
    await play(page, 29);
    await wait(page, 6000);
    await sign(page, "Rosa");
    await page.go(-2);
    assert.deepEqual(await look(page), { place: "lake", notes: 64, isWaiting: true });

    const signed = { place: "lake", notes: 64, isWaiting: false, words: "Rosa" };
    await click(page, "Carry on");
    assert.deepEqual(await look(page), signed);
    for (const arrow of ["ArrowRight", "ArrowLeft"]) {
      await key(page, "keyDown", arrow);
      await wait(page, 500);
      await key(page, "keyUp", arrow);
    }

    await openAgain(page);
    await click(page, "Carry on");
    assert.deepEqual(await look(page), signed);
  }));

test("a new tune is found by going Back, and what's added to it there by going Forward", () =>
  open(laptop, async (page) => {
    await click(page, "Begin");
    await play(page, 3);
    await openAgain(page);
    for (const label of ["Carry on", "New tune", "Start again"]) await click(page, label);
    await play(page, 1);
    await page.go(-2);
    assert.deepEqual(await look(page), { place: "salt flat", notes: 2, isWaiting: true });
    await click(page, "Carry on");
    await play(page, 1);
    await page.go(2);
    assert.deepEqual(await look(page), { place: "salt flat", notes: 4, isWaiting: true });
  }));
