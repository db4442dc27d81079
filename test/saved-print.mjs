#!/usr/bin/env node
// Plays slow, gentle notes on a phone in each setting, and measures each mark in the saved print.
import assert from "node:assert/strict";
import { test } from "node:test";
import { settings, visit } from "./helpers/chromium.mjs";

for (const setting of settings) {
  test(`over a third of each bird and terrace shows in the saved ${setting}`, async () => {
    const shares = await visit({ width: 390, height: 800, pixelRatio: 2, setting }, playSlowly);
    for (const marks of [shares.birds, shares.terraces]) {
      assert.equal(marks.length, 16);
      assert(Math.min(...marks) > 1 / 3, String(marks));
    }
  });
}

// Gives the share of each mark's outline that's purple in the saved print.
async function playSlowly(player) {
  for (let round = 0; round < 32; round++) {
    player.point(30);
    await player.wait(1800);
    player.point(-80);
    await player.wait(300);
    player.point(-170);
    await player.wait(2500);
  }

  await player.wait(3000);
  player.watchPress();
  const purple = new Set(player.purplePixels(await player.save()).map(String));
  const pen = player.canvas.getContext("2d");

  function shareOf({ points }) {
    const path = new Path2D(`M${points.join("L")}Z`);
    const [xs, ys] = [0, 1].map((axis) => points.map((point) => Math.round(point[axis])));
    const inside = [];
    for (let x = Math.min(...xs); x <= Math.max(...xs); x++) {
      for (let y = Math.min(...ys); y <= Math.max(...ys); y++) {
        if (pen.isPointInPath(path, x, y)) inside.push(`${x},${y}`);
      }
    }
    return inside.filter((pixel) => purple.has(pixel)).length / inside.length;
  }

  // An outline with four corners is a sprout on a terrace.
  const isMark = ({ isGlazed, points }) => isGlazed && points.length > 4;
  const { frame, land } = player.printed;
  return { birds: frame.filter(isMark).map(shareOf), terraces: land.filter(isMark).map(shareOf) };
}
