#!/usr/bin/env node
// A browser wipes its canvases when it loses the GPU, as it may while a device sleeps.
import assert from "node:assert/strict";
import { test } from "node:test";
import { open } from "./helpers/chromium.mjs";

const screen = { width: 640, height: 464, hasGpu: true };

test("the picture comes back if the GPU is lost during a pause", () =>
  open(screen, async (page) => {
    await page.run(playRound);
    await page.run((player) => player.wait(4000));
    await assertOutlastsGpu(page);
  }));

// Between them these use all that's kept from frame to frame: both plates, and each kind of ink.
// Chromium gives up on a GPU that's lost three times.
const moments = { gathers: 0, flies: 1000, spreads: 2250, dries: 4000 };

for (const [moment, milliseconds] of Object.entries(moments)) {
  test(`it comes back each time that the GPU is lost as the ink ${moment}`, () =>
    open(screen, async (page) => {
      for (let round = 0; round < 2; round++) {
        await page.run(playRound);
        await page.run((player, time) => player.wait(time), milliseconds);
        await assertOutlastsGpu(page);
      }
    }));
}

async function playRound(player) {
  if (document.querySelector(".welcome")) player.click("Begin");
  await player.playRounds(1, { gap: 300, breath: 250 });
}

// No time passes for the pipers, so the screen should be the same to the pixel. This takes
// screenshots, since a canvas that's read by a script may be moved off the GPU.
async function assertOutlastsGpu({ send, run }) {
  // On a busy machine, the last of several quick frames can come out with a few edge pixels shaded
  // differently. So let the screen catch up, and draw the moment by itself, as it is afterward.
  await send("Page.captureScreenshot");
  await run((player) => player.frame(0));
  const before = await send("Page.captureScreenshot");
  await run((player) => {
    window.restored = new Promise((resolve, reject) => {
      player.canvas.addEventListener("contextrestored", () => resolve());
      setTimeout(() => reject(new Error("the canvas was never lost and restored")), 60_000);
    });
  });
  await send("Browser.crashGpuProcess");
  await run((player) => window.restored.then(() => player.frame(0)));
  const after = await send("Page.captureScreenshot");
  assert(after.data === before.data, "the picture has changed");
}
