// A page test can't hear, so this gives the built page an audio context that records, moves it in
// step with the page's frames, and measures the samples that come out.
import { visit } from "./chromium.mjs";

// This runs in the page. Neither of its clocks is the real one, so a slow machine changes nothing.
function installRecorder() {
  const [sampleRate, frameMs, seconds] = [25_600, 50, 60];
  const pause = () => new Promise((resume) => setTimeout(resume));
  let [context, recording, drawers, frames, framesHeard] = [null, null, [], 0, 0];

  // `states` has the device's state in each frame since the sound began.
  let state = "running";
  const states = [];

  let seed = 1;
  crypto.getRandomValues = (values) => {
    const bytes = new Uint8Array(values.buffer, values.byteOffset, values.byteLength);
    bytes.forEach((_, k) => (bytes[k] = seed = (seed * 48_271) % 2_147_483_647));
    return values;
  };

  GPURenderPassEncoder.prototype.draw = GPURenderPassEncoder.prototype.drawIndexed = () => {};
  window.requestAnimationFrame = (draw) => drawers.push(draw);

  // The recorder stops and starts this for each frame, so the page sees the device's state instead.
  const recordOn = () => OfflineAudioContext.prototype.resume.call(context);
  window.AudioContext = class extends OfflineAudioContext {
    constructor() {
      context = super(1, sampleRate * seconds, sampleRate);
    }

    get state() {
      return state;
    }

    resume() {
      return setState("running");
    }
  };

  async function setState(next) {
    await pause();
    state = next;
    context.dispatchEvent(new Event("statechange"));
    await pause();
  }

  async function frame() {
    while (drawers.length === 0) await pause();
    frames += 1;
    for (const draw of drawers.splice(0)) draw(frames * frameMs);
    do await pause();
    while (drawers.length === 0);
  }

  async function start() {
    while (!document.querySelector("header")) await frame();
    await frame();
    await frame();
  }

  // As on a real device, the sound's clock stands still unless it's running.
  async function recordUntil(time) {
    await pause();
    while (states.length * frameMs < time * 1000) {
      states.push(state);
      if (state === "running") {
        framesHeard += 1;
        const reached = context.suspend((framesHeard * frameMs) / 1000);
        if (recording) recordOn();
        else recording = context.startRendering();
        await reached;
      }

      await frame();
    }
  }

  // The loudest sample in each hundredth of a second of the page's time.
  async function peaks() {
    recordOn();
    const samples = (await recording).getChannelData(0).map(Math.abs);
    const size = sampleRate / 100;
    let at = 0;
    const nextPeak = () => Math.max(...samples.subarray(at, (at += size)));
    return states.flatMap((was) =>
      Array.from({ length: frameMs / 10 }, was === "running" ? nextPeak : () => 0),
    );
  }

  const send = (event) => document.querySelector("canvas").dispatchEvent(event);
  const point = (type, [x, y]) => {
    const finger = { clientX: x / 10, clientY: y / 10, pointerId: 1, isPrimary: true };
    send(new PointerEvent(type, { ...finger, bubbles: true }));
  };

  const [hill, porch] = [[400, 300], [1188, 735]];
  window.recorder = { start, recordUntil, setState, peaks, state: () => state };
  window.viewer = {
    pressSpace: () => send(new KeyboardEvent("keydown", { key: " ", bubbles: true })),
    pressButton: () => document.querySelector("button.sound").click(),
    touchHill: () => ["pointerdown", "pointerup"].forEach((type) => point(type, hill)),

    // The finger isn't lifted, so this calls a bolt and doesn't wake the sound.
    strikePorch: () => point("pointerdown", porch),
  };
}

// Runs `play` in the page, where it has `recorder` and `viewer`, and measures the peaks that it
// returns. Times are seconds from the first key, which starts the sound.
export async function listen(play) {
  const peaks = await visit("/?seed=1", installRecorder, play);
  const during = (from, to) => peaks.slice(from * 100, to * 100);
  return {
    peaks,
    loudest: (from, to) => Math.max(...during(from, to)),
    level: (from, to) => during(from, to).reduce((a, b) => a + b) / (to - from) / 100,
  };
}
