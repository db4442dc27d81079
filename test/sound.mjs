#!/usr/bin/env node
// Records the built page, and checks that each note has its pitch, lasts and stops.
import assert from "node:assert/strict";
import { test } from "node:test";
import { visit } from "./helpers/chromium.mjs";

// E minor pentatonic from B3 to D6, in hertz, as a table of pitches gives it.
const scale = [246.9, 293.7, 329.6, 392, 440, 493.9, 587.3, 659.3, 784, 880, 987.8, 1174.7];

// These are amplitudes, of which a loudspeaker's largest is 1.
const audible = 0.02;
const silent = 0.0001;

const screen = { width: 800, height: 864 };

test("each note of a tune has the pitch that the score shows, on all twelve pipes", async () => {
  const steps = new Set();
  for (const seed of [3, 4]) {
    const { notes, peak } = await visit({ ...screen, seed }, playTune, scale);
    for (const note of notes) {
      assert(note.level > audible && Math.abs(note.cents) <= 6, JSON.stringify(note));
      steps.add(note.step);
    }
    assert(peak < 1, "the sound clips");
  }
  assert.equal(steps.size, 12, "choose seeds whose tunes use every pipe");
});

async function playTune(player, scale) {
  const score = player.readScore();
  const tape = player.record(34);
  const starts = [];
  for (let number = 0; number < 64; number++) {
    player.point(number % 2 === 0 ? 30 : -210);
    await player.frame(250);
    starts.push(player.now);
    await player.frame(250);
  }

  await tape.finish();
  const notes = score.map((step, number) => {
    // By now the pipe has scooped up to its pitch.
    const held = [scale[step], starts[number] + 150, starts[number] + 350];
    return { number, step, level: tape.level(...held), cents: tape.mistuning(...held) };
  });
  return { notes, peak: tape.peak(0, 34_000) };
}

test("a gentle sway sounds both notes, until yours stops and hers goes on", async () => {
  const { together, after } = await visit(screen, swayGently, scale);
  assert(together.yours > audible && together.hers > audible, JSON.stringify(together));
  assert(after.yours < audible / 10 && after.hers > audible, JSON.stringify(after));
});

async function swayGently(player, scale) {
  const [yours, hers] = player.readScore().map((step) => scale[step]);
  const tape = player.record(5);
  player.point(30);
  await player.wait(1500);
  player.point(-80);
  await player.wait(3000, 100);

  await tape.finish();
  const levels = (...span) => ({
    yours: tape.level(yours, ...span),
    hers: tape.level(hers, ...span),
  });
  return { together: levels(1800, 2200), after: levels(3500, 4000) };
}

for (const ending of ["her answer ends", "your air runs out", "it's muted", "the tab is hidden"]) {
  test(`the sound lasts until ${ending}, and then stops`, async () => {
    const heard = await visit(screen, playUntil, ending);
    assert(heard.beforehand === 0, JSON.stringify(heard));
    assert(heard.atTheEnd > audible && heard.echo < heard.atTheEnd / 4, JSON.stringify(heard));
    assert(heard.afterEcho < silent, JSON.stringify(heard));
  });
}

async function playUntil(player, ending) {
  const tape = player.record(10);
  await player.wait(500);
  player.point(30);
  await player.wait(2000);
  if (ending === "her answer ends") {
    player.point(-210);
    await player.wait(2750);
  } else if (ending === "your air runs out") {
    await player.wait(2250);
  } else if (ending === "it's muted") {
    player.click("Sound");
  } else {
    Object.defineProperties(document, {
      hidden: { value: true },
      visibilityState: { value: "hidden" },
    });
    document.dispatchEvent(new Event("visibilitychange", { bubbles: true }));
  }

  const end = player.now;
  await player.wait(4000);
  await tape.finish();
  return {
    beforehand: tape.peak(0, 500),
    atTheEnd: tape.peak(end - 100, end),
    echo: tape.peak(end + 300, end + 2500),
    afterEcho: tape.peak(end + 2500, 10_000),
  };
}
