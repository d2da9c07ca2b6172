#!/usr/bin/env node
// Listens to the built page. A page test can't hear, so this gives the page an audio context that
// records, moves it in step with the page's frames, and measures the samples that come out.
import assert from "node:assert/strict";
import { visit } from "./helpers/chromium.mjs";

// This runs in the page. Neither of its clocks is the real one, so a slow machine changes nothing.
function installRecorder() {
  const [sampleRate, frameMs, seconds] = [25_600, 50, 42];
  const pause = () => new Promise((resume) => setTimeout(resume));
  let [context, recording, drawers, frames, framesHeard] = [null, null, [], 0, 0];

  let seed = 1;
  crypto.getRandomValues = (values) => {
    const bytes = new Uint8Array(values.buffer, values.byteOffset, values.byteLength);
    bytes.forEach((_, k) => (bytes[k] = seed = (seed * 48_271) % 2_147_483_647));
    return values;
  };

  GPURenderPassEncoder.prototype.draw = GPURenderPassEncoder.prototype.drawIndexed = () => {};
  window.requestAnimationFrame = (draw) => drawers.push(draw);
  window.AudioContext = class extends OfflineAudioContext {
    constructor() {
      context = super(1, sampleRate * seconds, sampleRate);
    }
  };

  async function frame() {
    while (drawers.length === 0) await pause();
    frames += 1;
    for (const draw of drawers.splice(0)) draw(frames * frameMs);
    do await pause();
    while (drawers.length === 0);
  }

  async function recordUntil(time) {
    while (framesHeard * frameMs < time * 1000) {
      framesHeard += 1;
      const reached = context.suspend((framesHeard * frameMs) / 1000);
      if (recording) context.resume();
      else recording = context.startRendering();
      await reached;
      await frame();
    }
  }

  // The loudest sample in each hundredth of a second.
  async function peaks() {
    context.resume();
    const samples = (await recording).getChannelData(0).map(Math.abs);
    const size = sampleRate / 100;
    const peak = (_, k) => Math.max(...samples.subarray(k * size, (k + 1) * size));
    return Array.from({ length: seconds * 100 }, peak);
  }

  window.recorder = { frame, recordUntil, peaks };
}

// This runs in the page too. Its times are seconds from the first key, which starts the sound.
async function play() {
  const send = (event) => document.querySelector("canvas").dispatchEvent(event);
  const strikeHill = () => send(new KeyboardEvent("keydown", { key: " ", bubbles: true }));
  const porch = { clientX: 118.8, clientY: 73.5, pointerId: 1, isPrimary: true, bubbles: true };
  const strikePorch = () => send(new PointerEvent("pointerdown", porch));

  while (!document.querySelector("header")) await recorder.frame();
  await recorder.frame();
  await recorder.frame();
  strikeHill();
  await recorder.recordUntil(16);
  strikeHill();
  await recorder.recordUntil(17);
  strikePorch();
  await recorder.recordUntil(32);
  document.querySelector("button").click();
  await recorder.recordUntil(33);
  strikePorch();
  await recorder.recordUntil(40);
  document.querySelector("button").click();
  await recorder.recordUntil(41);
  return recorder.peaks();
}

const peaks = await visit("/?seed=1", installRecorder, play);
const during = (from, to) => peaks.slice(from * 100, to * 100);
const loudest = (from, to) => Math.max(...during(from, to));
const level = (from, to) => during(from, to).reduce((a, b) => a + b) / (to - from) / 100;

const rain = loudest(1, 5);
assert(0.02 < rain && rain < 0.1, `the rain should be soft, and it peaks at ${rain}`);

// The hundredths at which something loud begins, after a second or more of rain.
const isLoud = (peak) => peak > rain * 1.3;
const begins = (k) => isLoud(peaks[k]) && !peaks.slice(Math.max(k - 100, 0), k).some(isLoud);

// A bolt falls one frame after its touch, and its thunder is heard at the end of the frame in which
// it arrives, which adds a tenth of a second in all. These are the hill, the porch, and the hill.
assert.deepEqual([...peaks.keys()].filter(begins), [910, 1710, 2510]);

const [far, near, echo] = [level(9, 12), level(17, 20), level(25, 28)];
assert(near > far, `near thunder (${near}) should be louder than far (${far})`);
assert(echo < far * 0.75, `an echo (${echo}) should be softer than a full rumble (${far})`);
assert(isLoud(loudest(12, 13)), "thunder should roll on for some seconds");
assert(!isLoud(loudest(15, 17)), "thunder should die away");

assert(loudest(33, 40) < 0.0001, "a muted page should be silent, even under a bolt");
assert(loudest(41, 42) > rain * 0.8, "the rain should come back when it's unmuted");
