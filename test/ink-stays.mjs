#!/usr/bin/env node
// Follows the outlines that the page prints, to check that ink stays just where it landed.
import assert from "node:assert/strict";
import { test } from "node:test";
import { open, settings } from "./helpers/chromium.mjs";

for (const setting of settings) {
  test(`the ${setting} keeps its ink through a reload, a resize, an encore and a save`, () =>
    open({ width: 1280, height: 800, setting }, async ({ send, run, reload }) => {
      await run(async (player) => {
        player.watchPress();
        player.click("Begin");
        player.point(-860);
        await player.wait(8000);
      });
      await run(play, { rounds: 10, her: -314 });
      const early = await look(run);
      assert.match(early.description, /20 of 64 notes played and 10 shared moments/);

      await reload();
      assert.equal(await run(stripe), early.stripe);
      assert.equal(await run((player) => player.description), early.description);
      await run((player) => {
        player.watchPress();
        player.click("Carry on");
      });
      await run(play, { rounds: 22, her: 220 });
      const finished = await look(run);
      assert.match(finished.description, /64 of 64 notes played and 32 shared moments/);
      assertKeeps(early, finished);
      assert(early.hasSign && !finished.hasSign);

      for (const width of [390, 1280]) {
        const screen = { width, height: 800, deviceScaleFactor: 1, mobile: false };
        await send("Emulation.setDeviceMetricsOverride", screen);
        await run(async (player, width) => {
          while (player.canvas.width !== width) await player.frame(0);
        }, width);
      }
      assertSame(finished, await look(run));

      await run((player) => {
        player.click("Listen");
        return player.wait(3000);
      });
      assertSame(finished, await look(run));

      await run(async (player) => void (await player.save()));
      assertSame(finished, await look(run));
    }));
}

async function play(player, { rounds, her }) {
  for (let round = 0; round < rounds; round++) {
    player.point(her - 190);
    await player.wait(250 + 500 * (round % 3));
    player.point(her - 300);
    await player.wait(750);
  }
  await player.wait(5000);
}

async function look(run) {
  const { land, frame } = await run((player) => player.printed);
  return {
    land: land.map(({ points }) => String(points)),
    birds: frame.filter(({ isGlazed }) => isGlazed).map(({ points }) => points),
    // The sign is drawn after the score, which is below this row.
    hasSign: frame.at(-1).points.every(([, y]) => y < 685),
    stripe: await run(stripe),
    description: await run((player) => player.description),
  };
}

// A checksum of the pixels below the birds and above the pipers, where nothing moves.
function stripe({ canvas }) {
  const { width, height } = canvas;
  const { data } = canvas.getContext("2d").getImageData(0, 0.4 * height, width, 0.1 * height);
  return data.reduce((sum, level) => (sum * 31 + level) % 1_000_000_007, 0);
}

// A bird hovers and beats its wings, so this goes by its beak and the fork of its tail.
function assertKeeps(before, after) {
  const land = new Set(after.land);
  assert(before.land.every((outline) => land.has(outline)), "a piece has changed");
  assert(before.birds.length >= 5);
  for (const [at, bird] of before.birds.entries()) {
    for (const corner of [0, bird.length / 2]) {
      const [x, y] = after.birds[at][corner];
      assert(Math.abs(x - bird[corner][0]) < 1e-6 && Math.abs(y - bird[corner][1]) < 7.4);
    }
  }
}

function assertSame(before, after) {
  assertKeeps(before, after);
  assertKeeps(after, before);
  assert.equal(after.stripe, before.stripe);
  assert.equal(after.hasSign, before.hasSign);
}
