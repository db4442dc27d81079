#!/usr/bin/env node
// Checks the field with what a page test doesn't have: its own pixels, Undo, and a keyboard that
// composes words, as a phone's does.
import assert from "node:assert/strict";
import { test } from "node:test";
import { command, moveCaret, openFinished, paste, readField } from "./signer.mjs";

const laptop = { width: 1280, height: 800 };

const samples = [
  "For Mum, from Inés",
  "Для Оли",
  "Anna<b>&  “fi” 1/2",
  "שלום, Ana!",
  "يا أمي 2027!",
  "Ana שלום!",
  "💜💙🤍😀👍🏿",
  "👨‍👩‍👧‍👦🇧🇴1️⃣❤️ ♥",
];

test("the words look the same on the print as in the field, and are pink in both", () =>
  openFinished({ ...laptop, pixelRatio: 2 }, async ({ send, run, sign, save }) => {
    // This has the field's letters be as large as the strip's.
    const { height } = await save();
    const clip = await run((_, size) => {
      const field = document.querySelector("input");
      field.style.cssText = "position: fixed; top: 0; left: 0; width: 640px";
      field.style.fontSize = `${size}px`;
      field.style.caretColor = "transparent";
      player.canvas.style.visibility = "hidden";
      return { x: 0, y: 0, width: 640, height: 64, scale: 1 };
    }, height / 4);

    for (const words of samples) {
      await sign(words);
      const { data } = await send("Page.captureScreenshot", { clip });
      const { shown, printed } = await run(shadeBoth, data);
      assert.deepEqual([shown.strays, printed.strays], [0, 0], words);
      const difference = (part) =>
        Math.max(...shown[part].map((value, at) => Math.abs(value - printed[part][at])));
      assert(difference("size") <= 2, `${words}: ${shown.size} and ${printed.size}`);
      assert(difference("cells") < 0.15, `${words}: ${difference("cells")}`);
    }
  }));

// Lays a grid over the words in a screenshot and in the strip, and gives the ink in each cell.
async function shadeBoth(player, screenshot) {
  const bytes = Uint8Array.from(atob(screenshot), (byte) => byte.charCodeAt(0));
  const shot = await createImageBitmap(new Blob([bytes]));
  const file = await player.save();
  const top = player.canvas.height;

  function shade(image, left, top) {
    const [width, height] = [image.width - left, image.height - top];
    const pen = new OffscreenCanvas(width, height).getContext("2d");
    pen.drawImage(image, -left, -top);
    const { data } = pen.getImageData(0, 0, width, height);
    const dots = [];
    let strays = 0;
    for (let pixel = 0; pixel < width * height; pixel++) {
      const [red, green, blue] = data.subarray(4 * pixel);
      const ink = (243 - green) / 205;
      if (red < 248 || Math.abs(228 - blue - 115 * ink) > 8) strays++;
      if (ink > 0.1) dots.push({ x: pixel % width, y: Math.floor(pixel / width), ink });
    }

    const span = (values) => [Math.min(...values), Math.max(...values) - Math.min(...values) + 1];
    const [[x0, across], [y0, down]] = ["x", "y"].map((axis) => span(dots.map((dot) => dot[axis])));
    const cells = Array(16 * 3).fill(0);
    for (const { x, y, ink } of dots) {
      const cell = 3 * Math.floor((16 * (x - x0)) / across) + Math.floor((3 * (y - y0)) / down);
      cells[cell] += (ink * cells.length) / (across * down);
    }
    return { size: [across, down], cells, strays };
  }

  return { shown: shade(shot, 0, 0), printed: shade(file, Math.floor(file.width / 2), top) };
}

test("a word that's being composed is only cut to the limit once it's finished", () =>
  openFinished(laptop, async ({ send, run, sign }) => {
    const start = "a".repeat(36);
    await sign(`${start}yz`);
    await moveCaret(run, 36);

    // This paste is cut short, which mustn't leave a limit that's too low for the word.
    await paste({ send, run }, "bcd");
    for (const _ of "bc") await command(send, "deleteBackward");
    for (const text of ["n", "ni", "nih", "niha", "nihao"]) {
      const end = text.length;
      await send("Input.imeSetComposition", { text, selectionStart: end, selectionEnd: end });
      assert.equal((await readField(run)).value, `${start}${text}yz`);
    }

    await send("Input.insertText", { text: "𠮷好吗" });
    const value = `${start}𠮷好yz`;
    assert.deepEqual(await readField(run), { value, caret: 39, kept: value });
  }));

test("leaving the field finishes the word, and cuts it to the limit", () =>
  openFinished(laptop, async ({ send, run, sign }) => {
    await sign("a".repeat(38));
    await send("Input.imeSetComposition", { text: "Rosa", selectionStart: 4, selectionEnd: 4 });
    await run(() => document.querySelector("button").focus());
    const value = `${"a".repeat(38)}Ro`;
    assert.deepEqual(await readField(run), { value, caret: 40, kept: value });
  }));

test("Undo takes back a paste that was cut to the limit", () =>
  openFinished(laptop, async ({ send, run, sign }) => {
    await sign("Rosa");
    await moveCaret(run, 2);
    await paste({ send, run }, "🌹".repeat(45));
    assert.equal((await readField(run)).value, `Ro${"🌹".repeat(36)}sa`);
    await command(send, "undo");
    assert.deepEqual(await readField(run), { value: "Rosa", caret: 2, kept: "Rosa" });
  }));

test("a paste of several lines keeps its first 40 characters, on one line", () =>
  openFinished(laptop, async ({ send, run, sign }) => {
    for (const lineEnd of ["\n", "\r\n"]) {
      await sign("");
      await paste({ send, run }, `Ana${lineEnd}y${lineEnd}${"🇧🇴".repeat(5000)}`);
      const value = `Ana y ${"🇧🇴".repeat(34)}`;
      assert.deepEqual(await readField(run), { value, caret: value.length, kept: value });
    }
  }));
