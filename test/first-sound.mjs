#!/usr/bin/env node
// A browser only allows sound after some kinds of input, so this begins the tune with real input.
import assert from "node:assert/strict";
import { test } from "node:test";
import { open } from "./helpers/chromium.mjs";

const screen = { width: 800, height: 564 };
const nearHer = { x: 430, y: 400 };

const touch = (type, ...touchPoints) => ["Input.dispatchTouchEvent", { type, touchPoints }];

test("a finger that lands on the welcome plays no silent note", () =>
  open(screen, async ({ send, run }) => {
    await run((player) => player.plugIn());
    await send(...touch("touchStart", nearHer));
    await run((player) => player.wait(500));
    assert.match(await run((player) => player.description), / 0 of 64 notes/);
  }));

const click = (pointerType) => (point) =>
  ["mousePressed", "mouseReleased"].map((type) => [
    "Input.dispatchMouseEvent",
    { type, pointerType, button: "left", clickCount: 1, ...point },
  ]);

const gestures = {
  "a finger": (point) => [touch("touchStart", point), touch("touchEnd")],
  "a pen": click("pen"),
  "a mouse": click("mouse"),
};

for (const [name, gesture] of Object.entries(gestures)) {
  for (const target of ["canvas", ".welcome button"]) {
    test(`${name} on the ${target} begins the tune, and not before there's sound`, () =>
      open(screen, async (page) => begin(page, gesture(await page.run(middleOf, target)))));
  }
}

test("an arrow key begins the tune, and not before there's sound", () => {
  const key = { type: "rawKeyDown", key: "ArrowRight", windowsVirtualKeyCode: 39 };
  return open(screen, (page) => begin(page, [["Input.dispatchKeyEvent", key]]));
});

async function begin({ send, run }, commands) {
  const hasBegun = () => run(() => !document.querySelector(".welcome"));
  await run((player) => player.plugIn());
  for (const [method, event] of commands) {
    await send(method, event);
    await run((player) => player.wait(500));
    if (await hasBegun()) {
      assert(await run((player) => player.isAudible()), `it began in silence at ${event.type}`);
    }
  }
  assert(await hasBegun(), "it never began");
}

function middleOf(player, selector) {
  const { x, y, width, height } = document.querySelector(selector).getBoundingClientRect();
  return { x: x + width / 2, y: y + height / 2 };
}
