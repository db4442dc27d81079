#!/usr/bin/env node
// Shares a moment in every round, and counts the birds and terraces in the pixels of the print.
import assert from "node:assert/strict";
import { test } from "node:test";
import { visit } from "./helpers/chromium.mjs";

const screens = {
  "a phone": { width: 390, height: 740, pixelRatio: 2, seed: 1 },
  "a laptop": { width: 1280, height: 800, seed: 2 },
};

for (const [name, screen] of Object.entries(screens)) {
  test(`on ${name}, a full print has 16 birds, and 8 terraces on each hill`, async () => {
    const { pixels, width, unit, description } = await visit(screen, playTogether);
    assert.match(description, /64 of 64 notes played and 32 shared moments/);

    // A smaller patch than this is the tip of a wing or a tail.
    const sky = pixels.filter(([, y]) => y < 400 * unit);
    assert.equal(patches(sky).filter((size) => size > 300 * unit ** 2).length, 16);

    // A line down the middle of each hill crosses all of its walls, unless it meets a joint.
    const slopes = pixels.filter(([, y]) => y > 450 * unit && y < 800 * unit);
    for (const middle of [0.1 * width, 0.9 * width]) {
      const counts = Array.from({ length: 20 }, (_, step) => {
        const column = slopes.filter(([x]) => x === Math.round(middle) + step - 10);
        return patches(column).filter((size) => size > 10 * unit).length;
      });
      assert.equal(Math.max(...counts), 8);
    }

    // There's no purple on the lake, the pipers, the hillside or the score.
    const onHills = slopes.filter(([x]) => Math.abs(x / width - 0.5) > 0.15);
    assert.equal(sky.length + onHills.length, pixels.length);
  });
}

async function playTogether(player) {
  await player.playRounds(32, { gap: 300 });
  await player.wait(6000);
  const { width, height } = player.canvas;
  const { description } = player;
  return { pixels: player.purplePixels(), width, unit: height / 1000, description };
}

// The size of each group of pixels that touch.
function patches(pixels) {
  const unseen = new Set(pixels.map(String));
  const sizes = [];
  for (const first of pixels) {
    if (!unseen.delete(String(first))) continue;
    const patch = [first];
    for (const [x, y] of patch) {
      const around = [[x - 1, y], [x + 1, y], [x, y - 1], [x, y + 1]];
      patch.push(...around.filter((pixel) => unseen.delete(String(pixel))));
    }
    sizes.push(patch.length);
  }
  return sizes;
}
