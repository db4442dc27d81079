#!/usr/bin/env node
// Wanders through a tab's history, and compares each arrival with a tab that has just one tune.
import assert from "node:assert/strict";
import { test } from "node:test";
import { open } from "./helpers/chromium.mjs";
import { sign } from "./helpers/field.mjs";
import { draws } from "./helpers/random.mjs";
import { click, look, play, wait } from "./helpers/steps.mjs";
import { openKept, wholeTune } from "./helpers/tunes.mjs";

const nextSetting = { lake: "salt flat", "salt flat": "gorge", gorge: "lake" };

// The first two walks keep to a finished print, and the others start new tunes too.
for (const seed of [1, 2, 3, 4]) {
  test(`wherever a walk through the history arrives, the tune is as it was left (${seed})`, () =>
    open({ width: 640, height: 464 }, async (page) => {
      const draw = draws(seed);
      await openKept(page, wholeTune());
      let tune = { setting: "lake", notes: 64, words: "" };
      const lastSeen = new Map();

      for (let visit = 0; visit < 12; visit++) {
        const entry = await wander(page, draw);
        const { isWaiting, setting, notes } = await look(page);
        assert.deepEqual([setting, notes], [tune.setting, tune.notes]);
        assert(isWaiting || lastSeen.get(entry) === tune, "a tune that has changed didn't wait");
        if (isWaiting) await click(page, notes ? "Carry on" : "Begin");
        assert.deepEqual(await look(page), { ...tune, isWaiting: false });

        const choice = draw(4);
        if (choice === 0 && seed > 2) {
          await click(page, "New tune");
          if (notes) await click(page, "Start again");
          tune = { setting: nextSetting[setting], notes: 0 };
        } else if (choice > 1 && notes === 64) {
          tune = { ...tune, words: `Rosa ${visit}` };
          await sign(page, tune.words);
        } else if (choice > 1) {
          tune = { setting, notes: notes + 2 };
          await play(page, 1);
          await wait(page, 250);
        }
        lastSeen.set(entry, tune);
      }
    }));
}

// Moves about the tab's history until the page shows again, and gives the id of that entry.
async function wander({ send, openAddress, leave, go }, draw) {
  for (let moves = 0; ; moves++) {
    const { currentIndex, entries } = await send("Page.getNavigationHistory");
    const { id, url } = entries[currentIndex];
    if (moves > 0 && url.endsWith("/")) return id;

    // The first entry is the blank tab.
    const ways = [openAddress, leave, () => leave("127.0.0.1")];
    for (const steps of [-2, -2, -1, 1, 2, 2]) {
      if (currentIndex + steps > 0 && entries[currentIndex + steps]) ways.push(() => go(steps));
    }
    await ways[draw(ways.length)]();
  }
}
