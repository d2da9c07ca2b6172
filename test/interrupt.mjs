#!/usr/bin/env node
// Listens to the built page as its device takes the sound away, as a phone does for a call.
import assert from "node:assert/strict";
import { listen } from "./helpers/recorder.mjs";

// Two rings reach the porch during the call, at 9.1 and 10.1 seconds.
async function takeCall() {
  await recorder.start();
  viewer.pressSpace();
  await recorder.recordUntil(1);
  viewer.pressSpace();
  await recorder.recordUntil(5);
  await recorder.setState("suspended");
  await recorder.recordUntil(12);
  viewer.touchHill();
  await recorder.recordUntil(22);
  return recorder.peaks();
}

const call = await listen(takeCall);
const rain = call.loudest(1, 5);
assert(call.loudest(12.1, 13) > rain * 0.8, "a touch should bring back the rain");

// A bolt's first frame and its thunder's last add a tenth of a second.
assert.equal(call.peaks.findIndex((peak) => peak > rain * 1.3), 2110);
