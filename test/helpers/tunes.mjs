// Starts from a stored tune, which is quicker than playing one.
import { open } from "./chromium.mjs";
import { click } from "./steps.mjs";

// Makes this the tab's bookmark, and opens the page on it.
export async function openKept({ run, openAddress }, bookmark) {
  await run((_, text) => (sessionStorage.bookmark = text), JSON.stringify(bookmark));
  await openAddress();
}

// A finished tune, whose notes share no moment.
export function wholeTune(setting = "lake") {
  const notes = (delay, spot) =>
    Array.from({ length: 32 }, (_, round) => {
      const start = 2000 * round + delay;
      return { start, end: start + 900, spot };
    });
  return { seed: 1, setting, calls: notes(0, 0.4), answers: notes(1000, 0.6), signature: "" };
}

// Does what `open` does, but with a finished print that's ready to sign and save.
export const openFinished = (options, use) =>
  open(options, async (page) => {
    await openKept(page, wholeTune(options.setting));
    await click(page, "Carry on");
    return use(page);
  });
