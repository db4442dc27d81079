// What a player does and sees. Each takes the page that chromium.mjs opens.
export const click = ({ run }, label) =>
  run((player, label) => (player.click(label), player.frame(0)), label);

// `manner` has the options of `Player.playRounds`.
export const play = ({ run }, rounds, manner = {}) =>
  run((player, [rounds, manner]) => player.playRounds(rounds, manner), [rounds, manner]);

export const key = ({ send }, type, key) => send("Input.dispatchKeyEvent", { type, key });

export const wait = ({ run }, milliseconds) =>
  run((player, time) => player.wait(time), milliseconds);

// `words` is left out unless the field is on the page.
export const look = ({ run }) =>
  run(async (player) => {
    await player.frame(0);
    const [, setting, notes] = player.description.match(/ the (.+), with (\d+) of 64/);
    const isWaiting = Boolean(document.querySelector(".welcome"));
    const field = document.querySelector("input");
    return { setting, notes: Number(notes), isWaiting, ...(field && { words: field.value }) };
  });
