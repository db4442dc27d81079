#!/usr/bin/env node
// Wanders up and down the hill in each place, jumping back from every note. That takes the sign and
// the pipers over the small things, and no pixel of any frame may be purple.
import assert from "node:assert/strict";
import { describe, test } from "node:test";
import { open, settings, visit } from "./helpers/chromium.mjs";

describe("a tune with no shared moment has no purple", { concurrency: true }, () => {
  for (const setting of settings) {
    test(`anywhere in the ${setting}`, async () => {
      const seen = await visit({ width: 1280, height: 800, setting }, wander);
      assert.deepEqual(seen.strays, []);
      assert.match(seen.description, /64 of 64 notes played and 0 shared moments/);
      assert.match(seen.advice, new RegExp(`^You printed the ${setting.replace("_", " ")} `));
    });
  }
});

async function wander(player) {
  const strays = [];
  async function watch(place, frames, frameTime = 200) {
    player.point(place);
    for (let frame = 0; frame < frames; frame++) {
      await player.frame(frameTime);
      const [pixel] = player.purplePixels();
      if (pixel) strays.push(`at ${pixel} after ${player.now} ms`);
    }
  }

  // Long notes press her to the top of the hill, and with short ones she follows you back down.
  for (let round = 0; round < 32; round++) {
    await watch(860, round < 8 ? 11 : 2);
    await watch(-1200, 1, 50);
    await watch(round < 8 ? 90 * round - 150 : -1200, round < 8 ? 6 : 1);
  }

  await watch(0, 25);
  const advice = document.querySelector("footer p").textContent;
  return { strays, advice, description: player.description };
}

// Strays have come from the finest details, on the coarsest screens.
test("small things of any size, anywhere, make no purple with what they land on", () =>
  open({ width: 740, height: 340 }, async ({ run, reload }) => {
    for (let seed = 0; seed < 45; seed++) {
      await run(keepTune, { seed, setting: settings[seed % settings.length] });
      await reload();
      assert.match(await run((player) => player.description), /64 of 64 notes played and 0 shared/);
      assert.deepEqual(await run((player) => player.purplePixels()), []);
    }
  }));

function keepTune(_, { seed, setting }) {
  let state = seed + 1;
  const draw = () => (state = (state * 48271) % 0x7fffffff) / 0x7fffffff;
  const notes = (delay) =>
    Array.from({ length: 32 }, (_, round) => {
      const start = 6000 * round + delay;
      return { start, end: start + Math.round(2600 * draw()), spot: draw() };
    });
  const bookmark = { seed, setting, calls: notes(0), answers: notes(3000) };
  sessionStorage.bookmark = JSON.stringify(bookmark);
}

test("a tab's first tune may be in any of the three places", async () => {
  const descriptions = new Set();
  for (let seed = 1; seed < 20 && descriptions.size < 3; seed++) {
    const screen = { width: 640, height: 464, seed, setting: null };
    descriptions.add(await visit(screen, (player) => player.description));
  }
  assert.equal(descriptions.size, 3);
});
