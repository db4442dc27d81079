#!/usr/bin/env node
// Signs finished prints, and reads the strip of each saved file.
import assert from "node:assert/strict";
import { test } from "node:test";
import { sign } from "./helpers/field.mjs";
import { click, wait } from "./helpers/steps.mjs";
import { assertClear, save, saveAndRead } from "./helpers/strip.mjs";
import { openFinished } from "./helpers/tunes.mjs";

const laptop = { width: 1280, height: 800 };
const titles = { lake: "The lake", salt_flat: "The salt flat", gorge: "The gorge" };

for (const [setting, title] of Object.entries(titles)) {
  test(`an empty field, or one of spaces, gives a strip with just "${title}"`, () =>
    openFinished({ ...laptop, setting }, async (page) => {
      const empty = await saveAndRead(page);
      assert.deepEqual(empty.lines, [title]);
      assert.deepEqual([empty.width, empty.height], [1280, 56]);
      assert.deepEqual([empty.pink, empty.strays], [undefined, 0]);
      assert(Math.abs(empty.blue.left - empty.edges[0]) <= 3);
      for (const spaces of ["   ", "\u3000\u00a0 "]) {
        await sign(page, spaces);
        assert.deepEqual(await saveAndRead(page), empty);
      }
    }));
}

test("each save has the words of that moment, and the same picture above them", () =>
  openFinished({ ...laptop, setting: "salt_flat" }, async (page) => {
    const unsigned = await save(page);
    for (const words of ["For Mum, from Inés", "Для Оли", "Anna<b>&", "a  b"]) {
      await sign(page, `  ${words}  `);
      const strip = await saveAndRead(page);
      assert.deepEqual(strip.lines, ["The salt flat", words]);
      assertClear(strip, words);
      assert(Math.abs(strip.pink.right - strip.edges[1]) <= 2);
      assert.deepEqual([strip.above, strip.blue], [unsigned.above, unsigned.blue]);
    }

    await sign(page, "");
    assert.deepEqual(await save(page), unsigned);
  }));

test("the file is the same in an encore and after a reload", () =>
  openFinished({ ...laptop, setting: "gorge" }, async (page) => {
    await sign(page, "Rosa");
    const first = await saveAndRead(page);
    assert.deepEqual(first.lines, ["The gorge", "Rosa"]);
    await click(page, "Listen");
    await wait(page, 1000);
    assert.equal((await save(page)).checksum, first.checksum);
    await page.reload();
    await click(page, "Carry on");
    assert.deepEqual(await saveAndRead(page), first);
  }));

const screens = {
  "a phone": { width: 390, height: 800 },
  "a sharp phone": { width: 390, height: 800, pixelRatio: 3 },
  "a phone on its side": { width: 740, height: 340 },
};

const awkwardWords = {
  wide: "﷽".repeat(40),
  tall: `a${"\u0301".repeat(30)}`,
  deep: `a${"\u0323".repeat(30)}`,
  flat: "___",
  emoji: "💜👨‍👩‍👧‍👦🇧🇴🤍".repeat(10),
};

for (const [name, screen] of Object.entries(screens)) {
  test(`on ${name}, 40 Ws and other awkward words are whole and clear of the title`, () =>
    openFinished({ ...screen, setting: "salt_flat" }, async (page) => {
      await sign(page, "W".repeat(45));
      const strip = await saveAndRead(page);
      assert.deepEqual(strip.lines, ["The salt flat", "W".repeat(40)]);
      assertClear(strip, "Ws");
      assert(strip.pink.left - strip.blue.right < strip.height / 2, "they're smaller than need be");
      assert(strip.blue.bottom - strip.blue.top >= 12, "the title is too small to read");

      for (const [kind, words] of Object.entries(awkwardWords)) {
        await sign(page, words);
        const awkward = await saveAndRead(page);
        assert.equal(awkward.lines[1], words);
        assertClear(awkward, kind);
      }
    }));
}
