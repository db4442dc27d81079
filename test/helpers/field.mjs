// Edits the "Sign it" field. Each takes the page that chromium.mjs opens.

// Replaces the words, and leaves the caret at their end.
export async function sign(page, text) {
  await page.run(() => {
    document.querySelector("input").select();
    document.querySelector("input").focus();
    document.execCommand("delete");
  });
  if (text) await type(page, text);
}

// This also finishes a word that's being composed.
export const type = ({ send }, text) => send("Input.insertText", { text });

// Starts or changes a word without finishing it, as a phone's keyboard does.
export const compose = ({ send }, text) =>
  send("Input.imeSetComposition", { text, selectionStart: text.length, selectionEnd: text.length });

export const select = ({ run }, start, end) =>
  run((_, range) => document.querySelector("input").setSelectionRange(...range), [start, end]);

export const moveCaret = (page, at) => select(page, at, at);

export const command = ({ send }, name) =>
  send("Input.dispatchKeyEvent", { type: "keyDown", commands: [name] });

export async function paste(page, text) {
  await page.run((_, text) => {
    const copy = (event) => (event.preventDefault(), event.clipboardData.setData("text", text));
    document.addEventListener("copy", copy, { once: true });
  }, text);
  await command(page, "copy");
  await command(page, "paste");
}

// `kept` is the words in the tab's bookmark.
export const readField = ({ run }) =>
  run(async (player) => {
    await player.frame(16);
    const { value, selectionEnd } = document.querySelector("input");
    return { value, caret: selectionEnd, kept: JSON.parse(sessionStorage.bookmark).signature };
  });
