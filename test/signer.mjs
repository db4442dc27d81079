// Opens a finished tune and signs it, for the scripts that check a signed print.
import assert from "node:assert/strict";
import { open } from "./chromium.mjs";

// Calls `use` with all that `open` gives, and with `sign`, which replaces the words in the field,
// and `save`, which saves the print and reads its strip.
export function openFinished(options, use) {
  return open(options, async (page) => {
    const { send, run, reload } = page;
    await run(keepWholeTune, options.setting ?? "lake");
    await reload();
    await run((player) => (player.click("Carry on"), player.frame(0)));

    async function sign(text) {
      await run(() => {
        document.querySelector("input").select();
        document.querySelector("input").focus();
        document.execCommand("delete");
      });
      if (text) await send("Input.insertText", { text });
    }

    return use({ ...page, sign, save: () => run(readStrip) });
  });
}

// Saves the print, and also gives the text of each line that was written on it.
export async function saveAndRead({ run, save }) {
  await run(() => {
    window.lines = [];
    window.fillText ??= CanvasRenderingContext2D.prototype.fillText;
    CanvasRenderingContext2D.prototype.fillText = function (text, ...place) {
      if (text) lines.push(text);
      fillText.call(this, text, ...place);
    };
  });
  return { ...(await save()), lines: await run(() => lines) };
}

// This is a bookmark from before prints were signed. Its notes share no moment.
export function keepWholeTune(_, setting) {
  const notes = (delay, spot) =>
    Array.from({ length: 32 }, (_, round) => {
      const start = 2000 * round + delay;
      return { start, end: start + 900, spot };
    });
  const bookmark = { seed: 1, setting, calls: notes(0, 0.4), answers: notes(1000, 0.6) };
  sessionStorage.bookmark = JSON.stringify(bookmark);
}

// Gives the box around each ink in the strip, and how many of its pixels are of neither ink.
async function readStrip(player) {
  const file = await player.save();
  const { width } = file;
  const top = player.canvas.height;
  const height = file.height - top;
  const pen = file.getContext("2d");
  const pixels = pen.getImageData(0, top, width, height).data;
  const strip = { width, height, strays: 0 };
  for (let pixel = 0; pixel < width * height; pixel++) {
    const [red, green, blue] = pixels.subarray(4 * pixel);
    if (red === 250 && green === 243 && blue === 228) continue;

    // Pink takes away green, and under 0.6 times as much blue. Blue takes away the most red.
    const isPink = red >= 249 && 228 - blue <= 0.6 * (243 - green) + 2;
    const isBlue = 250 - red >= 243 - green - 1 && 243 - green >= 228 - blue - 1;
    if (!isPink && !isBlue) strip.strays++;
    if (isPink === isBlue) continue;
    const [x, y] = [pixel % width, Math.floor(pixel / width)];
    const box = (strip[isPink ? "pink" : "blue"] ??= { left: x, top: y, right: x });
    box.left = Math.min(box.left, x);
    box.right = Math.max(box.right, x + 1);
    box.bottom = y + 1;
  }

  const checksum = (levels) =>
    levels.reduce((sum, level) => (sum * 31 + level) % 1_000_000_007, 0);
  const ground = pen.getImageData(0, 0.92 * top, width, 1).data;
  const isInk = (_, at) => at % 4 === 1 && ground[at] < 230;
  strip.edges = [ground.findIndex(isInk), ground.findLastIndex(isInk) + 4].map((at) => (at - 1) / 4);
  strip.checksum = checksum(pixels);
  strip.above = checksum(pen.getImageData(0, 0, width, top).data);
  return strip;
}

// The title and the words are at the picture's edges, with bare paper all around each of them.
export function assertClear({ blue, pink, edges, height, strays }, name) {
  const slack = height / 8;
  const message = `${name}: ${JSON.stringify({ blue, pink, edges, height, strays })}`;
  assert.equal(strays, 0, message);
  assert(blue.left >= edges[0] - 2 && blue.left <= edges[0] + slack, message);
  assert(pink.right <= edges[1] + 2 && pink.right >= edges[1] - slack, message);
  assert(pink.left - blue.right >= slack, message);
  for (const ink of [blue, pink]) assert(ink.top > 0 && ink.bottom < height, message);
}

export const readField = (run) =>
  run(async (player) => {
    await player.frame(16);
    const { value, selectionEnd } = document.querySelector("input");
    return { value, caret: selectionEnd, kept: JSON.parse(sessionStorage.bookmark).signature };
  });

export const moveCaret = (run, place) =>
  run((_, at) => document.querySelector("input").setSelectionRange(at, at), place);

export const command = (send, name) =>
  send("Input.dispatchKeyEvent", { type: "keyDown", commands: [name] });

export async function paste({ send, run }, text) {
  await run((_, text) => {
    const copy = (event) => (event.preventDefault(), event.clipboardData.setData("text", text));
    document.addEventListener("copy", copy, { once: true });
  }, text);
  await command(send, "copy");
  await command(send, "paste");
}
