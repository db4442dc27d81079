#!/usr/bin/env node
// Looks at where the pipers stand while a tune waits after a reload.
import assert from "node:assert/strict";
import { test } from "node:test";
import { open } from "./helpers/chromium.mjs";
import { click, look, play, wait } from "./helpers/steps.mjs";
import { openKept, wholeTune } from "./helpers/tunes.mjs";

const phone = { width: 390, height: 800 };

// Each has the window at the reload, and then any that it changes to.
const windows = {
  "a phone": [phone],
  "an upright tablet": [{ width: 768, height: 1024 }],
  "a laptop": [{ width: 1280, height: 800 }],
  "a phone that's turned upright": [{ width: 800, height: 390 }, phone],
};

for (const [name, [first, next]] of Object.entries(windows)) {
  test(`on ${name}, both pipers wait whole, just where they'll carry on`, () =>
    open(first, async (page) => {
      await click(page, "Begin");
      await play(page, 3);
      await page.reload();
      if (next) await page.resize(next);
      const waiting = await findPipers(page);
      const { pink, blue, stone } = waiting;
      assertWhole(waiting);
      assert(Math.max(...pink.feet) < stone && stone < Math.min(...blue.feet));
      assert.deepEqual(await look(page), { setting: "lake", notes: 6, isWaiting: true });

      await click(page, "Carry on");
      for (const milliseconds of [16, 1000]) {
        await wait(page, milliseconds);
        const playing = await findPipers(page);
        assert.deepEqual([playing.pink.feet, playing.blue.feet], [pink.feet, blue.feet]);
      }
      assert.deepEqual(await look(page), { setting: "lake", notes: 6, isWaiting: false });
    }));
}

test("both pipers are whole on a phone while a finished tune waits", () =>
  open(phone, async (page) => {
    await openKept(page, wholeTune());
    assertWhole(await findPipers(page));
  }));

function assertWhole({ pink, blue, width }) {
  for (const { left, right, feet } of [pink, blue]) {
    assert.equal(feet.length, 2);
    assert(left > 25 && right < width - 25, `a piper is at ${left} to ${right} of ${width}`);
  }
}

// Finds them among a frame's outlines, and measures them in the sheet's units. The birds are
// printed first, then she is, feet first, and then you, the margins, the score and the stone.
const findPipers = ({ run }) =>
  run(async (player) => {
    if (!player.printed) player.watchPress();
    await player.frame(0);
    const scale = player.canvas.height / 1000;
    const boxes = player.printed.frame.map(({ points }) => {
      const [xs, ys] = [0, 1].map((axis) => points.map((point) => Math.round(point[axis] / scale)));
      return { left: Math.min(...xs), right: Math.max(...xs), top: Math.min(...ys) };
    });

    const pipers = boxes.slice(0, boxes.findIndex(({ left, top }) => left === 0 && top === 0));

    // A lowered hand comes as far down as a foot, but it's narrower.
    const isFoot = ({ top, left, right }) => top > 815 && right - left > 30 && right - left < 50;
    const feet = pipers.filter(isFoot);
    const [hers, yours] = [feet[0], feet.at(-2)].map((foot) => pipers.indexOf(foot));
    const measure = (parts) => ({
      left: Math.min(...parts.map(({ left }) => left)),
      right: Math.max(...parts.map(({ right }) => right)),
      feet: parts.filter(isFoot).map(({ left }) => left),
    });
    const [blue, pink] = [pipers.slice(hers, yours), pipers.slice(yours)].map(measure);
    return { pink, blue, stone: boxes.at(-1).left, width: player.canvas.width / scale };
  });
