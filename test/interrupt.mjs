#!/usr/bin/env node
// Listens to the built page as its device takes the sound away, as a phone does for a call.
import assert from "node:assert/strict";
import { listen } from "./helpers/recorder.mjs";

// Two rings reach the porch during the call, at 9.1 and 10.1 seconds.
async function takeCall() {
  await recorder.start();
  viewer.pressSpace();
  await recorder.recordUntil(1);
  viewer.pressSpace();
  await recorder.recordUntil(5);
  await recorder.setState("suspended");
  await recorder.recordUntil(12);
  viewer.touchHill();
  await recorder.recordUntil(22);
  return recorder.peaks();
}

const call = await listen(takeCall);
const rain = call.loudest(1, 5);
assert(call.loudest(12.1, 13) > rain * 0.8, "a touch should bring back the rain");

// A bolt's first frame and its thunder's last add a tenth of a second.
assert.equal(call.peaks.findIndex((peak) => peak > rain * 1.3), 2110);

// Each round has thunder that's cut short, and thunder that comes while the sound is away. A bolt
// that wakes the sound is heard two rounds later, while it's away again.
async function comeBackEveryWay() {
  const unmute = () => [viewer.pressButton(), viewer.pressButton()];
  const byItself = () => recorder.setState("running");
  let time = 0;
  await recorder.start();
  viewer.pressButton();
  for (const away of ["suspended", "interrupted"]) {
    for (const comeBack of [viewer.touchHill, viewer.pressSpace, unmute, byItself]) {
      viewer.strikePorch();
      await recorder.recordUntil(time + 0.5);
      await recorder.setState(away);
      viewer.strikePorch();
      await recorder.recordUntil(time + 2);
      await comeBack();
      await recorder.recordUntil((time += 5));
    }
  }

  return recorder.peaks();
}

const rounds = await listen(comeBackEveryWay);
for (let time = 0; time < 40; time += 5) {
  assert(rounds.loudest(time, time + 0.5) > rain * 2, `there should be thunder at ${time} s`);

  // The limiter holds a hundredth of a second of whatever was playing.
  const after = rounds.loudest(time + 2.05, time + 5);
  assert(after > rain * 0.8, `the rain should be back at ${time + 2} s`);
  assert(after < rain * 1.3, `no thunder should be played late, at ${time + 2} s`);
}

async function stayMuted() {
  await recorder.start();
  viewer.pressSpace();
  await recorder.recordUntil(1);
  viewer.pressButton();
  await recorder.recordUntil(2);
  await recorder.setState("suspended");
  viewer.touchHill();
  viewer.pressSpace();
  await recorder.recordUntil(4);
  if (recorder.state() === "running") throw new Error("a muted page took the sound back");
  viewer.pressButton();
  await recorder.recordUntil(6);
  return recorder.peaks();
}

const muted = await listen(stayMuted);
assert(muted.loudest(5, 6) > rain * 0.8, "Listen should bring back the rain");
