#!/usr/bin/env node
// Presses Save print again before the last file has come.
import assert from "node:assert/strict";
import { test } from "node:test";
import { sign, type } from "./helpers/field.mjs";
import { draws } from "./helpers/random.mjs";
import { click } from "./helpers/steps.mjs";
import { openFinished } from "./helpers/tunes.mjs";

// From now on the browser makes no file until `collect` is called, and then makes the newest first.
function holdFiles(player) {
  const { createObjectURL } = URL;
  const [held, files] = [[], []];
  HTMLCanvasElement.prototype.toBlob = function (deliver, type) {
    // The page's own call would take over a second, since Chromium waits to be idle.
    const encoded = atob(this.toDataURL(type).split(",")[1]);
    const bytes = Uint8Array.from(encoded, (byte) => byte.charCodeAt(0));
    held.push(() => deliver(new Blob([bytes], { type })));
  };
  URL.createObjectURL = (file) => (files.push(file), createObjectURL(file));

  async function describe(file) {
    const { width, height } = await createImageBitmap(file);
    const digest = await crypto.subtle.digest("SHA-1", await file.arrayBuffer());
    return { size: [width, height], digest: new Uint32Array(digest).join() };
  }

  // Describes each file that's downloaded, in order.
  player.collect = async () => {
    while (held.length > 0) {
      held.pop()();
      await new Promise((resolve) => setTimeout(resolve, 150));
    }
    return Promise.all(files.splice(0).map(describe));
  };
}

const collect = ({ run }) => run((player) => player.collect());

// No time passes for the pipers, so the same words always give the same file.
async function savedAlone(page, words) {
  await sign(page, words);
  await click(page, "Save print");
  const [file, ...others] = await collect(page);
  assert(file && others.length === 0);
  return file;
}

test("a quick correction gives a second file, with the new words", () =>
  openFinished({ width: 1280, height: 800 }, async (page) => {
    await page.run(holdFiles);
    const expected = [await savedAlone(page, "For An"), await savedAlone(page, "For Ana")];
    assert.notDeepEqual(...expected);
    await sign(page, "For An");
    await click(page, "Save print");
    await type(page, "a");
    await click(page, "Save print");
    assert.deepEqual(await collect(page), expected);
  }));

test("a press in a window of another size gives a second file, with the same words", () =>
  openFinished({ width: 1280, height: 800 }, async (page) => {
    await page.run(holdFiles);
    await click(page, "Save print");
    await page.resize({ width: 390, height: 800 });
    await click(page, "Save print");
    const sizes = (await collect(page)).map(({ size }) => size);
    assert.deepEqual(sizes, [[1280, 792], [390, 599]]);
  }));

test("each press gives the print as it was then, in order, whatever is done before it comes", () =>
  openFinished({ width: 640, height: 464 }, async (page) => {
    await page.run(holdFiles);
    const choices = ["", "Ana", "Rosa"];
    const alone = [];
    for (const words of choices) alone.push(await savedAlone(page, words));

    const draw = draws(1);
    for (let burst = 1; burst <= 8; burst++) {
      const expected = [];
      for (let presses = 1 + draw(6); presses > 0; presses--) {
        const choice = draw(3);
        await sign(page, choices[choice]);
        await click(page, "Save print");

        // With nothing changed, this is a double click.
        if (alone[choice] !== expected.at(-1)) expected.push(alone[choice]);
      }

      await sign(page, "Never saved");
      if (burst === 8) for (const label of ["New tune", "Start again"]) await click(page, label);
      assert.deepEqual(await collect(page), expected);
    }
  }));
