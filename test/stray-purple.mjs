#!/usr/bin/env node
// Looks for purple that no shared moment made, in every pixel of every frame, as ink flies and
// spreads and as the pipers rest.
import assert from "node:assert/strict";
import { describe, test } from "node:test";
import { settings, visit } from "./helpers/chromium.mjs";

const screens = {
  "a phone": { width: 390, height: 740, pixelRatio: 3, seed: 1 },
  "a small, coarse phone": { width: 320, height: 520, seed: 2 },
  "a phone on its side": { width: 740, height: 340, seed: 3 },
  "a laptop": { width: 1280, height: 800, seed: 4 },
};

describe("there's no purple until a moment is shared", { concurrency: true }, () => {
  for (const [name, screen] of Object.entries(screens)) {
    test(`on ${name}`, async () => {
      const seen = await visit(screen, playApart);
      assert.deepEqual(seen.strays, []);
      assert.match(seen.adviceAtRest, /^Out of air/);
      assert.match(seen.description, /62 of 64 notes played and 0 shared moments/);
      assert(seen.onceShared > 0, "the last round's mark wasn't seen as purple");
      assert(seen.highestInEncore > 0.65, "the encore printed purple above the one terrace");
    });
  }
});

async function playApart(player) {
  const watch = (x, milliseconds) => player.watchForPurple(x, Math.ceil(milliseconds / 110), 110);

  // Ink flies for 1,300 ms and spreads for 650, so each piece is seen doing both several times.
  let adviceAtRest;
  for (let round = 0; round < 31; round++) {
    await watch(30, round % 8 === 0 ? 2000 : 330);
    if (round === 2 || round === 28) {
      await watch(30, 5000);
      adviceAtRest = player.advice;
    }
    await watch(-330, 220);
  }
  await watch(-210, 3000);

  const { strays, description } = player;
  player.point(60);
  await player.wait(500);
  player.point(-170);
  await player.wait(500);
  const onceShared = player.purplePixels().length;

  await player.wait(5000);
  player.click("Listen");
  await player.wait(3500);
  const highestInEncore = player.purplePixels()[0][1] / player.canvas.height;
  return { strays, adviceAtRest, description, onceShared, highestInEncore };
}

for (const setting of settings) {
  test(`the ${setting}'s marks make no purple with what they pass over or land on`, async () => {
    const seen = await visit({ ...screens["a phone"], setting }, playWithoutGlaze);
    assert.deepEqual(seen.strays, []);
    assert.match(seen.description, /64 of 64 notes played and 32 shared moments/);
  });
}

// This holds back the blue that's laid over each mark, so any purple that's left is a stray.
async function playWithoutGlaze(player) {
  const { fill } = CanvasRenderingContext2D.prototype;
  CanvasRenderingContext2D.prototype.fill = function () {
    if (this.globalCompositeOperation !== "multiply") fill.call(this);
  };

  for (let round = 0; round < 36; round++) {
    for (const x of [30, -80]) await player.watchForPurple(x, 3, 110);
  }
  return { strays: player.strays, description: player.description };
}
