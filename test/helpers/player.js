// Runs in the page, ahead of the page's own script. It takes over the frames, the random numbers
// and the loudspeaker, so that a performance is the same on a machine of any speed.
class Player {
  now = 0;
  isShown = false;
  strays = [];
  #frameCallbacks = [];
  #tape;
  #LiveAudio = window.AudioContext;
  #loudspeaker;

  // With no setting, the page chooses one.
  constructor(random, setting) {
    if (setting) sessionStorage.bookmark ??= JSON.stringify({ setting });
    window.requestAnimationFrame = (callback) => this.#frameCallbacks.push(callback);
    Math.random = random;
    crypto.getRandomValues = (array) => {
      const bytes = new Uint8Array(array.buffer, array.byteOffset, array.byteLength);
      bytes.set(bytes.map(() => Math.random() * 256));
      return array;
    };
    delete window.AudioContext;
    addEventListener("pageshow", () => (this.isShown = true));
    addEventListener("pagehide", () => (this.isShown = false));
  }

  get canvas() {
    return document.querySelector("canvas");
  }

  get description() {
    return this.canvas.ariaLabel;
  }

  get advice() {
    return document.querySelector("footer p").textContent;
  }

  click(label) {
    const buttons = [...document.querySelectorAll("button")];
    buttons.find((button) => (button.ariaLabel ?? button.textContent) === label).click();
  }

  // Points at `x`, which is in the sheet's units from its middle. She starts at 220.
  point(x) {
    const box = this.canvas.getBoundingClientRect();
    const sheetHeight = Math.min(box.height, (box.width * this.canvas.height) / this.canvas.width);
    const clientX = box.left + box.width / 2 + (x * sheetHeight) / 1000;
    const where = { clientX, clientY: box.top + box.height / 2, pointerId: 1, bubbles: true };
    this.canvas.dispatchEvent(new PointerEvent("pointermove", where));
  }

  // Lets this many milliseconds pass, and has the page draw once.
  async frame(milliseconds) {
    await this.#settle();
    this.now += milliseconds;
    await this.#tape?.runTo(this.now);
    for (const callback of this.#frameCallbacks.splice(0)) callback(this.now);
    await this.#settle();
  }

  async wait(milliseconds, frameTime = 250) {
    for (let done = 0; done < milliseconds; done += frameTime) {
      await this.frame(Math.min(frameTime, milliseconds - done));
    }
  }

  // Points near her for each of `blows` milliseconds in turn, and then `gap` away for `breath`.
  async playRounds(rounds, { her = 220, blows = [250], gap = 390, breath = 750 } = {}) {
    for (let round = 0; round < rounds; round++) {
      this.point(her - 190);
      await this.wait(blows[round % blows.length]);
      this.point(her - gap);
      await this.wait(breath);
    }
  }

  // Points at `x` for this many frames, and adds to `strays` for each one that has any purple.
  async watchForPurple(x, frames, frameTime) {
    this.point(x);
    for (let frame = 0; frame < frames; frame++) {
      await this.frame(frameTime);
      const [pixel] = this.purplePixels();
      if (pixel) this.strays.push(`at ${pixel} after ${this.now} ms`);
    }
  }

  async #settle() {
    do await new Promise((resolve) => setTimeout(resolve));
    while (this.#frameCallbacks.length === 0 || !this.canvas);
  }

  // Reads the tune off the score in the bottom margin, as 64 steps of the scale.
  readScore() {
    const scale = this.canvas.height / 1000;
    const pen = this.canvas.getContext("2d");
    return Array.from({ length: 64 }, (_, note) => {
      const x = 32 * scale + ((this.canvas.width - 64 * scale) * note) / 63;
      const greenAt = (step) => pen.getImageData(x, (988 - 3.8 * step) * scale, 1, 1).data[1];
      const greens = Array.from({ length: 12 }, (_, step) => greenAt(step));
      return greens.indexOf(Math.min(...greens));
    });
  }

  // The [x, y] of each pixel that has both inks in it. Paper and pink are high in red, and blue has
  // more green than red, so that's any other pixel.
  purplePixels(canvas = this.canvas) {
    const { width, height } = canvas;
    const { data } = canvas.getContext("2d").getImageData(0, 0, width, height);
    const found = [];
    for (let pixel = 0; pixel < width * height; pixel++) {
      const [red, green] = [data[4 * pixel], data[4 * pixel + 1]];
      if (red < 235 && green < red - 8) found.push([pixel % width, Math.floor(pixel / width)]);
    }
    return found;
  }

  // Sums up the pixels of a band right across a canvas.
  checksum(canvas, top, height) {
    const { data } = canvas.getContext("2d").getImageData(0, top, canvas.width, height);
    return data.reduce((sum, level) => (sum * 31 + level) % 1_000_000_007, 0);
  }

  // From now on, `printed` has the outlines that were filled for the latest landscape, and for what
  // was drawn over it in the latest frame. An outline is glazed if it's the blue of a purple mark.
  // A saved print's strip is added on canvases of other heights, which aren't watched.
  watchPress() {
    const printed = (this.printed = { land: [], frame: [] });
    let points, outlines;
    const watch = (name, notice) => {
      const original = CanvasRenderingContext2D.prototype[name];
      CanvasRenderingContext2D.prototype[name] = function (...values) {
        if (this.canvas.height === player.canvas.height) notice(this, values);
        return original.apply(this, values);
      };
    };

    watch("fillRect", () => (outlines = printed.land = []));
    watch("drawImage", () => (outlines = printed.frame = []));
    watch("beginPath", () => (points = []));
    watch("lineTo", (_, point) => points.push(point));
    watch("fill", (pen) => {
      outlines.push({ points, isGlazed: pen.globalCompositeOperation === "multiply" });
    });
  }

  // Presses Save print, and gives the canvas that the file was made from.
  save() {
    const { toBlob } = HTMLCanvasElement.prototype;
    return new Promise((resolve) => {
      HTMLCanvasElement.prototype.toBlob = function (deliver, type) {
        HTMLCanvasElement.prototype.toBlob = toBlob;
        this.toBlob((file) => {
          deliver(file);
          setTimeout(() => resolve(this));
        }, type);
      };
      this.click("Save print");
    });
  }

  // Gives the page the browser's own loudspeaker, which needs the browser's permission to play.
  plugIn() {
    const player = this;
    window.AudioContext = function () {
      return (player.#loudspeaker = new player.#LiveAudio());
    };
  }

  // A loudspeaker takes a moment to start, so this gives it ten seconds.
  async isAudible() {
    for (let tries = 0; tries < 200; tries++) {
      if (this.#loudspeaker?.state === "running") return true;
      await new Promise((resolve) => setTimeout(resolve, 50));
    }
    return false;
  }

  // Gives the page a loudspeaker, and returns the Tape that will have all that it plays.
  record(seconds) {
    const tape = (this.#tape = new Tape(seconds));
    window.AudioContext = function () {
      return tape;
    };
    this.canvas.dispatchEvent(new PointerEvent("pointerup", { bubbles: true }));
    return tape;
  }
}

// The browser's real Web Audio, rendered in step with the frames.
class Tape extends OfflineAudioContext {
  #rendering;
  #channels;

  constructor(seconds) {
    super(2, seconds * 24_000, 24_000);
  }

  // The page calls this at each click, but only frames move the tape.
  async resume() {}

  async runTo(milliseconds) {
    const paused = this.suspend(milliseconds / 1000);
    if (this.#rendering) super.resume();
    else this.#rendering = this.startRendering();
    await paused;
  }

  async finish() {
    super.resume();
    const sound = await this.#rendering;
    this.#channels = [sound.getChannelData(0), sound.getChannelData(1)];
  }

  #between(start, end) {
    const sampleAt = (milliseconds) => (milliseconds * this.sampleRate) / 1000;
    return this.#channels.map((channel) => channel.subarray(sampleAt(start), sampleAt(end)));
  }

  // The largest sample between two times. A loudspeaker clips at 1.
  peak(start, end) {
    const louder = (most, sample) => Math.max(most, Math.abs(sample));
    return Math.max(...this.#between(start, end).map((samples) => samples.reduce(louder, 0)));
  }

  // The amplitude of one frequency between two times, on whichever side it's louder.
  level(hertz, start, end) {
    const turn = (2 * Math.PI * hertz) / this.sampleRate;
    const levels = this.#between(start, end).map((samples) => {
      let [real, imaginary] = [0, 0];
      for (let at = 0; at < samples.length; at++) {
        const faded = samples[at] * (1 - Math.cos((2 * Math.PI * at) / samples.length));
        real += faded * Math.cos(turn * at);
        imaginary += faded * Math.sin(turn * at);
      }
      return (2 * Math.hypot(real, imaginary)) / samples.length;
    });
    return Math.max(...levels);
  }

  // How many cents above `hertz` the strongest tone is. This tries each semitone for two octaves
  // either way, and every second cent nearby.
  mistuning(hertz, start, end) {
    const steps = Array.from({ length: 49 }, (_, at) => at - 24);
    const cents = steps.flatMap((step) => [2 * step, 100 * step]);
    const levels = cents.map((off) => this.level(hertz * 2 ** (off / 1200), start, end));
    return cents[levels.indexOf(Math.max(...levels))];
  }
}
