#!/usr/bin/env node
// Listens to the built page's rain and thunder.
import assert from "node:assert/strict";
import { listen } from "./helpers/recorder.mjs";

async function play() {
  await recorder.start();
  viewer.pressSpace();
  await recorder.recordUntil(16);
  viewer.pressSpace();
  await recorder.recordUntil(17);
  viewer.strikePorch();
  await recorder.recordUntil(32);
  viewer.pressButton();
  await recorder.recordUntil(33);
  viewer.strikePorch();
  await recorder.recordUntil(40);
  viewer.pressButton();
  await recorder.recordUntil(42);
  return recorder.peaks();
}

const { peaks, loudest, level } = await listen(play);

const rain = loudest(1, 5);
assert(0.02 < rain && rain < 0.1, `the rain should be soft, and it peaks at ${rain}`);

// The hundredths at which something loud begins, after a second or more of rain.
const isLoud = (peak) => peak > rain * 1.3;
const begins = (k) => isLoud(peaks[k]) && !peaks.slice(Math.max(k - 100, 0), k).some(isLoud);

// A bolt falls one frame after its touch, and its thunder is heard at the end of the frame in which
// it arrives, which adds a tenth of a second in all. These are the hill, the porch, and the hill.
assert.deepEqual([...peaks.keys()].filter(begins), [910, 1710, 2510]);

const [far, near, echo] = [level(9, 12), level(17, 20), level(25, 28)];
assert(near > far, `near thunder (${near}) should be louder than far (${far})`);
assert(echo < far * 0.75, `an echo (${echo}) should be softer than a full rumble (${far})`);
assert(isLoud(loudest(12, 13)), "thunder should roll on for some seconds");
assert(!isLoud(loudest(15, 17)), "thunder should die away");

assert(loudest(33, 40) < 0.0001, "a muted page should be silent, even under a bolt");
assert(loudest(41, 42) > rain * 0.8, "the rain should come back when it's unmuted");
