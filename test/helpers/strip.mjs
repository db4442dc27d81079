// Saves a print, and reads the strip below its picture.
import assert from "node:assert/strict";

export const save = ({ run }) => run(readStrip);

// Saves the print, and also gives the text of each line that was written on it.
export async function saveAndRead({ run }) {
  await run(() => {
    window.lines = [];
    window.fillText ??= CanvasRenderingContext2D.prototype.fillText;
    CanvasRenderingContext2D.prototype.fillText = function (text, ...where) {
      if (text) lines.push(text);
      fillText.call(this, text, ...where);
    };
  });
  return { ...(await run(readStrip)), lines: await run(() => lines) };
}

// Gives the box around each ink in the strip, and how many of its pixels are of neither ink.
async function readStrip(player) {
  const file = await player.save();
  const { width } = file;
  const top = player.canvas.height;
  const height = file.height - top;
  const pen = file.getContext("2d");
  const pixels = pen.getImageData(0, top, width, height).data;
  const strip = { width, height, strays: 0 };
  for (let pixel = 0; pixel < width * height; pixel++) {
    const [red, green, blue] = pixels.subarray(4 * pixel);
    if (red === 250 && green === 243 && blue === 228) continue;

    // Pink takes away green, and under 0.6 times as much blue. Blue takes away the most red.
    const isPink = red >= 249 && 228 - blue <= 0.6 * (243 - green) + 2;
    const isBlue = 250 - red >= 243 - green - 1 && 243 - green >= 228 - blue - 1;
    if (!isPink && !isBlue) strip.strays++;
    if (isPink === isBlue) continue;
    const [x, y] = [pixel % width, Math.floor(pixel / width)];
    const box = (strip[isPink ? "pink" : "blue"] ??= { left: x, top: y, right: x });
    box.left = Math.min(box.left, x);
    box.right = Math.max(box.right, x + 1);
    box.bottom = y + 1;
  }

  const ground = pen.getImageData(0, 0.92 * top, width, 1).data;
  const isInk = (_, at) => at % 4 === 1 && ground[at] < 230;
  const ends = [ground.findIndex(isInk), ground.findLastIndex(isInk) + 4];
  strip.edges = ends.map((at) => (at - 1) / 4);
  strip.checksum = player.checksum(file, top, height);
  strip.above = player.checksum(file, 0, top);
  return strip;
}

// The title and the words are at the picture's edges, with bare paper all around each of them.
export function assertClear({ blue, pink, edges, height, strays }, name) {
  const slack = height / 8;
  const message = `${name}: ${JSON.stringify({ blue, pink, edges, height, strays })}`;
  assert.equal(strays, 0, message);
  assert(blue.left >= edges[0] - 2 && blue.left <= edges[0] + slack, message);
  assert(pink.right <= edges[1] + 2 && pink.right >= edges[1] - slack, message);
  assert(pink.left - blue.right >= slack, message);
  for (const ink of [blue, pink]) assert(ink.top > 0 && ink.bottom < height, message);
}
