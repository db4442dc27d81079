#!/usr/bin/env node
// A browser only allows sound after some kinds of input, so this begins the tune with real input.
import assert from "node:assert/strict";
import { test } from "node:test";
import { open } from "./chromium.mjs";

const screen = { width: 800, height: 564 };
const nearHer = { x: 430, y: 400 };

const touch = (type, ...touchPoints) => ["Input.dispatchTouchEvent", { type, touchPoints }];

test("a finger that lands on the welcome plays no silent note", () =>
  open(screen, async ({ send, run }) => {
    await run((player) => player.plugIn());
    await send(...touch("touchStart", nearHer));
    await run((player) => player.wait(500));
    assert.match(await run((player) => player.description), / 0 of 64 notes/);
  }));
