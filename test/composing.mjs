#!/usr/bin/env node
// Composes words that pass the field's limit, as a phone's keyboard does, and moves the caret
// before they're finished.
import assert from "node:assert/strict";
import { test } from "node:test";
import { draws } from "./chromium.mjs";
import { command, moveCaret, openFinished, paste, readField, saveAndRead } from "./signer.mjs";

const phone = { width: 390, height: 800 };

const compose = ({ send }, text, caret = text.length) =>
  send("Input.imeSetComposition", { text, selectionStart: caret, selectionEnd: caret });

async function tap({ send }, place) {
  for (const type of ["mousePressed", "mouseReleased"]) {
    await send("Input.dispatchMouseEvent", { type, button: "left", clickCount: 1, ...place });
  }
}

// Where on the screen the field shows the end of these first words.
function placeAfter(_, words) {
  const field = document.querySelector("input");
  const { font, paddingLeft } = getComputedStyle(field);
  const pen = Object.assign(new OffscreenCanvas(1, 1).getContext("2d"), { font });
  const { x, y, height } = field.getBoundingClientRect();
  const indent = parseFloat(paddingLeft) - field.scrollLeft;
  return { x: x + indent + pen.measureText(words).width, y: y + height / 2 };
}

// A press of a button takes the focus from the field in some browsers, and not in others.
const presses = {
  "takes the focus": (run) => run(() => document.querySelector("button").focus()),
  "leaves the focus": () => {},
};

const cases = {
  "a tap earlier in the line": async (page) => {
    await page.sign("For Mum and Dad, with all my love from ");
    await compose(page, "Rosa");
    await tap(page, await page.run(placeAfter, "For Mum and Dad,"));
    assert.equal((await readField(page.run)).caret, 16);
    return "For Mum and Dad, with all my love from R";
  },
  "two presses of the left arrow": async (page) => {
    await page.sign("For Mum and Dad, with all my love from ");
    await compose(page, "Rosa");
    for (const _ of "sa") await command(page.send, "moveLeft");
    return "For Mum and Dad, with all my love from R";
  },
  "a press of End": async (page) => {
    await page.sign("For Mum and Dad, with all my love, Rosa");
    await moveCaret(page.run, 4);
    await compose(page, "dear");
    await command(page.send, "moveToEndOfLine");
    return "For dMum and Dad, with all my love, Rosa";
  },
  "a Backspace earlier in the line": async (page) => {
    await page.sign("For Mum and Dad, with all my love from ");
    await compose(page, "Rosa");
    await moveCaret(page.run, 16);
    await command(page.send, "deleteBackward");
    return "For Mum and Dad with all my love from R";
  },
};

for (const [name, enter] of Object.entries(cases)) {
  test(`after ${name}, only the word that was being composed is cut`, () =>
    openFinished(phone, async (page) => {
      for (const [how, press] of Object.entries(presses)) {
        const words = await enter(page);
        await press(page.run);
        assert.equal((await saveAndRead(page)).lines[1], words, how);
        assert.equal((await readField(page.run)).value, words, how);
      }
    }));
}

const select = ({ run }, start, end) =>
  run((_, range) => document.querySelector("input").setSelectionRange(...range), [start, end]);

// There are few of these, so that what's added often looks like what's beside it.
const characters = ["a", "a", "b", " ", "e\u0301", "🇧🇴"];

test("however words are added and wherever the caret goes, just their end is cut", () =>
  openFinished(phone, async (page) => {
    const { send, run } = page;
    const draw = draws(1);
    const drawWords = (count) => Array.from({ length: count }, () => characters[draw(6)]);
    for (let round = 0; round < 80; round++) {
      const [earlier, added] = [drawWords(40 - draw(4)), drawWords(1 + draw(7))];
      const start = draw(earlier.length + 1);
      const [before, after] = [earlier.slice(0, start), earlier.slice(start + draw(2) * draw(4))];
      const room = 40 - before.length - after.length;
      const words = [...before, ...added.slice(0, room), ...after].join("");
      const text = added.join("");
      const way = ["type", "paste", "commit", "leave", "leave"][draw(5)];
      const story = JSON.stringify([way, ...[before, added, after].map((part) => part.join(""))]);

      await page.sign(earlier.join(""));
      await select(page, before.join("").length, earlier.join("").length - after.join("").length);
      if (way === "paste") await paste(page, text);
      if (way === "commit" || way === "leave") {
        for (let size = 1 + draw(added.length); size <= added.length; size++) {
          await compose(page, added.slice(0, size).join(""));
          if (draw(2)) await moveCaret(run, [...before, ...after].slice(draw(41)).join("").length);
        }

        // The keyboard isn't interrupted, but a reload now would give the words that fit.
        const { value, kept } = await readField(run);
        assert.deepEqual([value, kept], [[...before, ...added, ...after].join(""), words], story);
      }

      if (way === "type" || way === "commit") await send("Input.insertText", { text });
      if (way === "leave") await run(() => document.activeElement.blur());
      const { value, kept } = await readField(run);
      assert.deepEqual([value, kept], [words, words], story);
    }
  }));
