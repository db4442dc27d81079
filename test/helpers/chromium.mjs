// Opens the built site in Chromium, for the scripts in test/. They check what a page test can't
// reach: the sound, all the pixels of a frame, a 2D canvas that loses its GPU, a keyboard that
// composes words, and a visit that the browser keeps alive in its history.
import { spawn } from "node:child_process";
import { once } from "node:events";
import { mkdtemp, readFile, rm } from "node:fs/promises";
import { createServer } from "node:http";
import { tmpdir } from "node:os";
import { extname, join } from "node:path";
import { setTimeout as sleep } from "node:timers/promises";
import { fractions } from "./random.mjs";

const contentTypes = { ".html": "text/html", ".js": "text/javascript", ".css": "text/css" };
const softwareGpu = [
  "--use-angle=swiftshader",
  "--enable-unsafe-swiftshader",
  "--ignore-gpu-blocklist",
  "--enable-gpu-rasterization",
];

export const settings = ["lake", "salt_flat", "gorge"];

// Runs `steps` inside the page, where it's passed the Player of player.js and then `input`.
// It can use nothing else from the script that it's written in.
export function visit(screen, steps, input) {
  return open(screen, async ({ run }) => {
    await run((player) => player.click("Begin"));
    return run(steps, input);
  });
}

// Calls `use` once the welcome has been drawn, and gives it a page that has these functions:
// - `send` sends a command of the DevTools protocol.
// - `run` takes steps and their input, as `visit` does.
// - `openAddress` opens the page by its address, and `reload` is the browser's own Reload.
// - `leave` opens another site, and `go` jumps that many entries forward or back.
// - `resize` gives the window another width and height, and waits for the picture to follow.
export async function open(options, use) {
  const { pixelRatio = 1, seed = 1, setting = "lake", hasGpu = false } = options;
  const server = await serve(process.env.SITE);
  const browser = await launch(hasGpu);
  try {
    const { targetId } = await browser.send("Target.createTarget", { url: "about:blank" });
    const { sessionId } = await browser.send("Target.attachToTarget", { targetId, flatten: true });
    const send = (method, params) => browser.send(method, params, sessionId);
    const player = await readFile(new URL("player.js", import.meta.url), "utf8");
    const newPlayer = `new Player((${fractions})(${seed}), ${JSON.stringify(setting)})`;
    const setWindow = (size) =>
      send("Emulation.setDeviceMetricsOverride", {
        width: size.width,
        height: size.height,
        deviceScaleFactor: pixelRatio,
        mobile: false,
      });
    await browser.send("Browser.setDownloadBehavior", { behavior: "deny" });
    await send("Page.enable");
    await setWindow(options);
    await send("Page.addScriptToEvaluateOnNewDocument", {
      source: `${player}\nwindow.player = ${newPlayer};`,
    });

    async function run(steps, input) {
      const { result, exceptionDetails } = await send("Runtime.evaluate", {
        expression: `(${steps})(player, ${JSON.stringify(input)})`,
        awaitPromise: true,
        returnByValue: true,
      });
      if (exceptionDetails) throw new Error(exceptionDetails.exception.description);
      return result.value;
    }

    // A script fails if its page goes while it's running.
    async function arriveAt(url) {
      const shown = () => run((player) => player.isShown && location.href).catch(() => false);
      for (let tries = 0; (await shown()) !== url; tries++) {
        if (tries === 3000) throw new Error(`${url} never opened`);
        await sleep(10);
      }
    }

    async function navigate(url) {
      await send("Page.navigate", { url });
      await arriveAt(url);
    }

    const address = `http://127.0.0.1:${server.address().port}/`;

    async function openAddress() {
      await navigate(address);
      await run((player) => player.frame(0));
    }

    async function reload() {
      await run((player) => (player.isShown = false));
      await send("Page.reload");
      await arriveAt(address);
      await run((player) => player.frame(0));
    }

    // To the browser, the same server under another name is another site.
    const leave = (host = "localhost") =>
      navigate(`http://${host}:${server.address().port}/elsewhere`);

    async function go(steps) {
      const { currentIndex, entries } = await send("Page.getNavigationHistory");
      const { id, url } = entries[currentIndex + steps];

      // The entry that's being left may have the same address.
      await run((player) => (player.isShown = false));
      await send("Page.navigateToHistoryEntry", { entryId: id });
      await arriveAt(url);
    }

    async function resize(size) {
      const before = await run((player) => player.canvas.width);
      await setWindow(size);
      await run(async (player, width) => {
        while (player.canvas.width === width) await player.frame(16);
      }, before);
    }

    await openAddress();
    return await use({ send, run, openAddress, reload, leave, go, resize });
  } finally {
    await browser.close();
    server.close();
  }
}

async function serve(folder) {
  const server = createServer(async (request, response) => {
    const path = new URL(request.url, "http://site").pathname.replace(/^\/$/, "/index.html");
    if (path === "/elsewhere") return response.end("<!doctype html>Another site");
    const body = await readFile(join(folder, path)).catch(() => undefined);
    response.writeHead(body ? 200 : 404, { "content-type": contentTypes[extname(path)] ?? "" });
    response.end(body);
  });
  await once(server.listen(0, "127.0.0.1"), "listening");
  return server;
}

// Speaks the DevTools protocol over a pair of pipes, on which each message ends with a zero byte.
async function launch(hasGpu) {
  const profile = await mkdtemp(join(tmpdir(), "breathe-"));
  const flags = ["--headless", "--remote-debugging-pipe"];
  flags.push(...(hasGpu ? softwareGpu : ["--disable-gpu"]));
  flags.push(`--user-data-dir=${profile}`);
  flags.push("--autoplay-policy=document-user-activation-required");
  if (process.getuid?.() === 0) flags.push("--no-sandbox"); // Chromium has no sandbox for root.
  const program = process.env.CHROME ?? process.env.CHROME_PATH ?? "chromium";
  const child = spawn(program, flags, { stdio: ["ignore", "ignore", "ignore", "pipe", "pipe"] });
  const closed = once(child, "close");

  const calls = [];
  let unread = "";
  child.stdio[4].setEncoding("utf8").on("data", (text) => {
    const messages = text.split("\0");
    messages[0] = unread + messages[0];
    unread = messages.pop();
    for (const { id, result, error } of messages.map((message) => JSON.parse(message))) {
      if (error) calls[id].reject(new Error(error.message));
      else calls[id]?.resolve(result);
    }
  });

  const send = (method, params, sessionId) =>
    new Promise((resolve, reject) => {
      const id = calls.push({ resolve, reject }) - 1;
      child.stdio[3].write(`${JSON.stringify({ id, method, params, sessionId })}\0`);
    });

  async function close() {
    send("Browser.close");
    await closed;
    await rm(profile, { recursive: true, maxRetries: 10 });
  }

  return { send, close };
}
