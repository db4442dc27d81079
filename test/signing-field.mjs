#!/usr/bin/env node
// Checks the field with what a page test doesn't have: its own pixels, the clipboard and Undo.
import assert from "node:assert/strict";
import { test } from "node:test";
import { command, moveCaret, paste, readField, sign } from "./helpers/field.mjs";
import { save } from "./helpers/strip.mjs";
import { openFinished } from "./helpers/tunes.mjs";

const laptop = { width: 1280, height: 800 };

const samples = [
  "For Mum, from Inés",
  "Для Оли",
  "Anna<b>&  “fi” 1/2",
  "שלום, Ana!",
  "يا أمي 2027!",
  "Ana שלום!",
  "💜💙🤍😀👍🏿",
  "👨‍👩‍👧‍👦🇧🇴1️⃣❤️ ♥",
];

test("the words look the same on the print as in the field, and are pink in both", () =>
  openFinished({ ...laptop, pixelRatio: 2 }, async (page) => {
    // This has the field's letters be as large as the strip's.
    const { height } = await save(page);
    const clip = await page.run((_, size) => {
      const field = document.querySelector("input");
      field.style.cssText = "position: fixed; top: 0; left: 0; width: 640px";
      field.style.fontSize = `${size}px`;
      field.style.caretColor = "transparent";
      player.canvas.style.visibility = "hidden";
      return { x: 0, y: 0, width: 640, height: 64, scale: 1 };
    }, height / 4);

    for (const words of samples) {
      await sign(page, words);
      const { data } = await page.send("Page.captureScreenshot", { clip });
      const { shown, printed } = await page.run(shadeBoth, data);
      assert.deepEqual([shown.strays, printed.strays], [0, 0], words);
      const difference = (part) =>
        Math.max(...shown[part].map((value, at) => Math.abs(value - printed[part][at])));
      assert(difference("size") <= 2, `${words}: ${shown.size} and ${printed.size}`);
      assert(difference("cells") < 0.15, `${words}: ${difference("cells")}`);
    }
  }));

// Lays a grid over the words in a screenshot and in the strip, and gives the ink in each cell.
async function shadeBoth(player, screenshot) {
  const bytes = Uint8Array.from(atob(screenshot), (byte) => byte.charCodeAt(0));
  const shot = await createImageBitmap(new Blob([bytes]));
  const file = await player.save();
  const top = player.canvas.height;

  function shade(image, left, top) {
    const [width, height] = [image.width - left, image.height - top];
    const pen = new OffscreenCanvas(width, height).getContext("2d");
    pen.drawImage(image, -left, -top);
    const { data } = pen.getImageData(0, 0, width, height);
    const dots = [];
    let strays = 0;
    for (let pixel = 0; pixel < width * height; pixel++) {
      const [red, green, blue] = data.subarray(4 * pixel);
      const ink = (243 - green) / 205;
      if (red < 248 || Math.abs(228 - blue - 115 * ink) > 8) strays++;
      if (ink > 0.1) dots.push({ x: pixel % width, y: Math.floor(pixel / width), ink });
    }

    const span = (values) => [Math.min(...values), Math.max(...values) - Math.min(...values) + 1];
    const [[x0, across], [y0, down]] = ["x", "y"].map((axis) => span(dots.map((dot) => dot[axis])));
    const cells = Array(16 * 3).fill(0);
    for (const { x, y, ink } of dots) {
      const cell = 3 * Math.floor((16 * (x - x0)) / across) + Math.floor((3 * (y - y0)) / down);
      cells[cell] += (ink * cells.length) / (across * down);
    }
    return { size: [across, down], cells, strays };
  }

  return { shown: shade(shot, 0, 0), printed: shade(file, Math.floor(file.width / 2), top) };
}

test("Undo takes back a paste that was cut to the limit", () =>
  openFinished(laptop, async (page) => {
    await sign(page, "Rosa");
    await moveCaret(page, 2);
    await paste(page, "🌹".repeat(45));
    assert.equal((await readField(page)).value, `Ro${"🌹".repeat(36)}sa`);
    await command(page, "undo");
    assert.deepEqual(await readField(page), { value: "Rosa", caret: 2, kept: "Rosa" });
  }));

test("a paste of several lines keeps its first 40 characters, on one line", () =>
  openFinished(laptop, async (page) => {
    for (const lineEnd of ["\n", "\r\n"]) {
      await sign(page, "");
      await paste(page, `Ana${lineEnd}y${lineEnd}${"🇧🇴".repeat(5000)}`);
      const value = `Ana y ${"🇧🇴".repeat(34)}`;
      assert.deepEqual(await readField(page), { value, caret: value.length, kept: value });
    }
  }));
