#!/usr/bin/env node
// Composes words that pass the field's limit, as a phone's keyboard does, and moves the caret
// before they're finished.
import assert from "node:assert/strict";
import { test } from "node:test";
import { command, moveCaret, openFinished, readField, saveAndRead } from "./signer.mjs";

const phone = { width: 390, height: 800 };

const compose = ({ send }, text, caret = text.length) =>
  send("Input.imeSetComposition", { text, selectionStart: caret, selectionEnd: caret });

async function tap({ send }, place) {
  for (const type of ["mousePressed", "mouseReleased"]) {
    await send("Input.dispatchMouseEvent", { type, button: "left", clickCount: 1, ...place });
  }
}

// Where on the screen the field shows the end of these first words.
function placeAfter(_, words) {
  const field = document.querySelector("input");
  const { font, paddingLeft } = getComputedStyle(field);
  const pen = Object.assign(new OffscreenCanvas(1, 1).getContext("2d"), { font });
  const { x, y, height } = field.getBoundingClientRect();
  const indent = parseFloat(paddingLeft) - field.scrollLeft;
  return { x: x + indent + pen.measureText(words).width, y: y + height / 2 };
}

// A press of a button takes the focus from the field in some browsers, and not in others.
const presses = {
  "takes the focus": (run) => run(() => document.querySelector("button").focus()),
  "leaves the focus": () => {},
};

const cases = {
  "a tap earlier in the line": async (page) => {
    await page.sign("For Mum and Dad, with all my love from ");
    await compose(page, "Rosa");
    await tap(page, await page.run(placeAfter, "For Mum and Dad,"));
    assert.equal((await readField(page.run)).caret, 16);
    return "For Mum and Dad, with all my love from R";
  },
  "two presses of the left arrow": async (page) => {
    await page.sign("For Mum and Dad, with all my love from ");
    await compose(page, "Rosa");
    for (const _ of "sa") await command(page.send, "moveLeft");
    return "For Mum and Dad, with all my love from R";
  },
  "a press of End": async (page) => {
    await page.sign("For Mum and Dad, with all my love, Rosa");
    await moveCaret(page.run, 4);
    await compose(page, "dear");
    await command(page.send, "moveToEndOfLine");
    return "For dMum and Dad, with all my love, Rosa";
  },
};

for (const [name, enter] of Object.entries(cases)) {
  test(`after ${name}, only the word that was being composed is cut`, () =>
    openFinished(phone, async (page) => {
      for (const [how, press] of Object.entries(presses)) {
        const words = await enter(page);
        await press(page.run);
        assert.equal((await saveAndRead(page)).lines[1], words, how);
        assert.equal((await readField(page.run)).value, words, how);
      }
    }));
}
