#!/usr/bin/env node
// Follows the outlines that the page prints, to check that ink stays just where it landed.
import assert from "node:assert/strict";
import { test } from "node:test";
import { open, settings } from "./helpers/chromium.mjs";
import { click, play, wait } from "./helpers/steps.mjs";

// Breaths of three lengths, each of which shares a moment.
const gently = { blows: [250, 750, 1250], gap: 300 };

for (const setting of settings) {
  test(`the ${setting} keeps its ink through a reload, a resize, an encore and a save`, () =>
    open({ width: 1280, height: 800, setting }, async (page) => {
      await page.run((player) => player.watchPress());
      await click(page, "Begin");
      await page.run((player) => player.point(-860));
      await wait(page, 8000);
      await play(page, 10, { ...gently, her: -314 });
      await wait(page, 5000);
      const early = await readInk(page);
      assert.match(early.description, /20 of 64 notes played and 10 shared moments/);

      await page.reload();
      assert.equal(await page.run(stripe), early.stripe);
      assert.equal(await page.run((player) => player.description), early.description);
      await page.run((player) => player.watchPress());
      await click(page, "Carry on");
      await play(page, 22, gently);
      await wait(page, 5000);
      const finished = await readInk(page);
      assert.match(finished.description, /64 of 64 notes played and 32 shared moments/);
      assertKeeps(early, finished);
      assert(early.hasStone && !finished.hasStone);

      for (const width of [390, 1280]) {
        await page.resize({ width, height: 800 });
        assert.equal(await page.run((player) => player.canvas.width), width);
      }
      assertSame(finished, await readInk(page));

      await click(page, "Listen");
      await wait(page, 3000);
      assertSame(finished, await readInk(page));

      await page.run(async (player) => void (await player.save()));
      assertSame(finished, await readInk(page));
    }));
}

async function readInk({ run }) {
  const { land, frame } = await run((player) => player.printed);
  return {
    land: land.map(({ points }) => String(points)),
    birds: frame.filter(({ isGlazed }) => isGlazed).map(({ points }) => points),
    // The stone is drawn after the score, which is below this row.
    hasStone: frame.at(-1).points.every(([, y]) => y < 685),
    stripe: await run(stripe),
    description: await run((player) => player.description),
  };
}

// A checksum of the pixels below the birds and above the pipers, where nothing moves.
function stripe(player) {
  const { canvas } = player;
  return player.checksum(canvas, 0.4 * canvas.height, 0.1 * canvas.height);
}

// A bird hovers and beats its wings, so this goes by its beak and the fork of its tail.
function assertKeeps(before, after) {
  const land = new Set(after.land);
  assert(before.land.every((outline) => land.has(outline)), "a piece has changed");
  assert(before.birds.length >= 5);
  for (const [at, bird] of before.birds.entries()) {
    for (const corner of [0, bird.length / 2]) {
      const [x, y] = after.birds[at][corner];
      assert(Math.abs(x - bird[corner][0]) < 1e-6 && Math.abs(y - bird[corner][1]) < 7.4);
    }
  }
}

function assertSame(before, after) {
  assertKeeps(before, after);
  assertKeeps(after, before);
  assert.equal(after.stripe, before.stripe);
  assert.equal(after.hasStone, before.hasStone);
}
