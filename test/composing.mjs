#!/usr/bin/env node
// Composes words that pass the field's limit, as a phone's keyboard does, and moves the caret
// before they're finished.
import assert from "node:assert/strict";
import { test } from "node:test";
import {
  command, compose, moveCaret, paste, readField, select, sign, type,
} from "./helpers/field.mjs";
import { draws } from "./helpers/random.mjs";
import { saveAndRead } from "./helpers/strip.mjs";
import { openFinished } from "./helpers/tunes.mjs";

const laptop = { width: 1280, height: 800 };
const phone = { width: 390, height: 800 };

test("a word that's being composed is only cut to the limit once it's finished", () =>
  openFinished(laptop, async (page) => {
    const start = "a".repeat(36);
    await sign(page, `${start}yz`);
    await moveCaret(page, 36);

    // This paste is cut short, which mustn't leave a limit that's too low for the word.
    await paste(page, "bcd");
    for (const _ of "bc") await command(page, "deleteBackward");
    for (const text of ["n", "ni", "nih", "niha", "nihao"]) {
      await compose(page, text);
      assert.equal((await readField(page)).value, `${start}${text}yz`);
    }

    await type(page, "𠮷好吗");
    const value = `${start}𠮷好yz`;
    assert.deepEqual(await readField(page), { value, caret: 39, kept: value });
  }));

test("leaving the field finishes the word, and cuts it to the limit", () =>
  openFinished(laptop, async (page) => {
    await sign(page, "a".repeat(38));
    await compose(page, "Rosa");
    await page.run(() => document.querySelector("button").focus());
    const value = `${"a".repeat(38)}Ro`;
    assert.deepEqual(await readField(page), { value, caret: 40, kept: value });
  }));

async function tap({ send }, point) {
  for (const type of ["mousePressed", "mouseReleased"]) {
    await send("Input.dispatchMouseEvent", { type, button: "left", clickCount: 1, ...point });
  }
}

// Where on the screen the field shows the end of these first words.
function pointAfter(_, words) {
  const field = document.querySelector("input");
  const { font, paddingLeft } = getComputedStyle(field);
  const pen = Object.assign(new OffscreenCanvas(1, 1).getContext("2d"), { font });
  const { x, y, height } = field.getBoundingClientRect();
  const indent = parseFloat(paddingLeft) - field.scrollLeft;
  return { x: x + indent + pen.measureText(words).width, y: y + height / 2 };
}

// A press of a button takes the focus from the field in some browsers, and not in others.
const presses = {
  "takes the focus": (run) => run(() => document.querySelector("button").focus()),
  "leaves the focus": () => {},
};

const cases = {
  "a tap earlier in the line": async (page) => {
    await sign(page, "For Mum and Dad, with all my love from ");
    await compose(page, "Rosa");
    await tap(page, await page.run(pointAfter, "For Mum and Dad,"));
    assert.equal((await readField(page)).caret, 16);
    return "For Mum and Dad, with all my love from R";
  },
  "two presses of the left arrow": async (page) => {
    await sign(page, "For Mum and Dad, with all my love from ");
    await compose(page, "Rosa");
    for (const _ of "sa") await command(page, "moveLeft");
    return "For Mum and Dad, with all my love from R";
  },
  "a press of End": async (page) => {
    await sign(page, "For Mum and Dad, with all my love, Rosa");
    await moveCaret(page, 4);
    await compose(page, "dear");
    await command(page, "moveToEndOfLine");
    return "For dMum and Dad, with all my love, Rosa";
  },
  "a Backspace earlier in the line": async (page) => {
    await sign(page, "For Mum and Dad, with all my love from ");
    await compose(page, "Rosa");
    await moveCaret(page, 16);
    await command(page, "deleteBackward");
    return "For Mum and Dad with all my love from R";
  },
};

for (const [name, enter] of Object.entries(cases)) {
  test(`after ${name}, only the word that was being composed is cut`, () =>
    openFinished(phone, async (page) => {
      for (const [how, press] of Object.entries(presses)) {
        const words = await enter(page);
        await press(page.run);
        assert.equal((await saveAndRead(page)).lines[1], words, how);
        assert.equal((await readField(page)).value, words, how);
      }
    }));
}

// There are few of these, so that what's added often looks like what's beside it.
const characters = ["a", "a", "b", " ", "e\u0301", "🇧🇴"];

test("however words are added and wherever the caret goes, just their end is cut", () =>
  openFinished(phone, async (page) => {
    const draw = draws(1);
    const drawWords = (count) => Array.from({ length: count }, () => characters[draw(6)]);
    for (let round = 0; round < 80; round++) {
      const [earlier, added] = [drawWords(40 - draw(4)), drawWords(1 + draw(7))];
      const start = draw(earlier.length + 1);
      const [before, after] = [earlier.slice(0, start), earlier.slice(start + draw(2) * draw(4))];
      const room = 40 - before.length - after.length;
      const words = [...before, ...added.slice(0, room), ...after].join("");
      const text = added.join("");
      const way = ["type", "paste", "commit", "leave", "leave"][draw(5)];
      const story = JSON.stringify([way, ...[before, added, after].map((part) => part.join(""))]);

      await sign(page, earlier.join(""));
      await select(page, before.join("").length, earlier.join("").length - after.join("").length);
      if (way === "paste") await paste(page, text);
      if (way === "commit" || way === "leave") {
        for (let size = 1 + draw(added.length); size <= added.length; size++) {
          await compose(page, added.slice(0, size).join(""));
          if (draw(2) === 0) continue;
          await moveCaret(page, [...before, ...after].slice(draw(41)).join("").length);
        }

        // The keyboard isn't interrupted, but a reload now would give the words that fit.
        const { value, kept } = await readField(page);
        assert.deepEqual([value, kept], [[...before, ...added, ...after].join(""), words], story);
      }

      if (way === "type" || way === "commit") await type(page, text);
      if (way === "leave") await page.run(() => document.activeElement.blur());
      const { value, kept } = await readField(page);
      assert.deepEqual([value, kept], [words, words], story);
    }
  }));
