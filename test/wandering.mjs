#!/usr/bin/env node
// Wanders up and down the hill in each setting, jumping back from every note. That takes the stone
// and the pipers over the small things, and no pixel of any frame may be purple.
import assert from "node:assert/strict";
import { describe, test } from "node:test";
import { open, settings, visit } from "./helpers/chromium.mjs";
import { fractions } from "./helpers/random.mjs";
import { openKept } from "./helpers/tunes.mjs";

describe("a tune with no shared moment has no purple", { concurrency: true }, () => {
  for (const setting of settings) {
    test(`anywhere in the ${setting}`, async () => {
      const seen = await visit({ width: 1280, height: 800, setting }, wander);
      assert.deepEqual(seen.strays, []);
      assert.match(seen.description, /64 of 64 notes played and 0 shared moments/);
      assert.match(seen.advice, new RegExp(`^You printed the ${setting.replace("_", " ")} `));
    });
  }
});

async function wander(player) {
  const watch = (x, frames, frameTime = 200) => player.watchForPurple(x, frames, frameTime);

  // Long notes press her to the top of the hill, and with short ones she follows you back down.
  for (let round = 0; round < 32; round++) {
    await watch(860, round < 8 ? 11 : 2);
    await watch(-1200, 1, 50);
    await watch(round < 8 ? 90 * round - 150 : -1200, round < 8 ? 6 : 1);
  }

  await watch(0, 25);
  const { strays, advice, description } = player;
  return { strays, advice, description };
}

// Strays have come from the finest details, on the coarsest screens.
test("small things of any size, anywhere, make no purple with what they land on", () =>
  open({ width: 740, height: 340 }, async (page) => {
    const { run } = page;
    for (let seed = 0; seed < 45; seed++) {
      await openKept(page, scatteredTune(seed, settings[seed % settings.length]));
      assert.match(await run((player) => player.description), /64 of 64 notes played and 0 shared/);
      assert.deepEqual(await run((player) => player.purplePixels()), []);
    }
  }));

function scatteredTune(seed, setting) {
  const draw = fractions(seed + 1);
  const notes = (delay) =>
    Array.from({ length: 32 }, (_, round) => {
      const start = 6000 * round + delay;
      return { start, end: start + Math.round(2600 * draw()), spot: draw() };
    });
  return { seed, setting, calls: notes(0), answers: notes(3000) };
}

test("a tab's first tune may be in any of the three settings", async () => {
  const descriptions = new Set();
  for (let seed = 1; seed < 20 && descriptions.size < 3; seed++) {
    const screen = { width: 640, height: 464, seed, setting: null };
    descriptions.add(await visit(screen, (player) => player.description));
  }
  assert.equal(descriptions.size, 3);
});
