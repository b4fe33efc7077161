#!/usr/bin/env node
// Listens to the built page: what it sends to the loudspeakers, after all of its Web Audio.
import assert from "node:assert/strict";
import { after, test } from "node:test";
import { startBrowser } from "./browser.mjs";
import { blows, part, peak, pitches, strength } from "./hearing.mjs";

const browser = await startBrowser(process.env.SITE);
after(() => browser.stop());

// Plans are written as in a link: each bell's height, clapper and any wait.
const open = (plan) => browser.open(`/?bells=${plan}`);
const rounds = "70.3-80.3-80.4";

// The strokes on the timeline, which the page's own tests hold to the peal's.
async function drawn(tab) {
  const tips = await tab.run(() =>
    [...document.querySelectorAll(".stroke")].map((dot) => dot.dataset.tip),
  );

  return tips.map((tip) => {
    const [, bell, seconds, loudness] = tip.match(/: (\w+) at (.+) s, loudness (\d+)/);
    return { bell, at: seconds * 1000, loudness: Number(loudness) };
  });
}

async function ring(plan, milliseconds, ...firstClicks) {
  const tab = await open(plan);
  for (const label of [...firstClicks, "Release the bells"]) await tab.click(label);
  await tab.wait(milliseconds);
  return { strokes: await drawn(tab), sound: await tab.endRecording() };
}

// There's one blow for each stroke and no other, from the same bell. They all follow their strokes
// by the same short time, so the rhythm is the peal's.
function assertSounded(sound, strokes, pace = 1) {
  const heard = blows(sound);
  assert.deepEqual(heard.map((it) => it.bell), strokes.map((it) => it.bell));
  const lags = heard.map((blow, i) => blow.at - strokes[i].at / pace);
  assert(lags.every((lag) => 0 <= lag && lag <= 70), `late by ${lags} ms`);
  assert(Math.max(...lags) - Math.min(...lags) <= 2, `unevenly late, by ${lags} ms`);
}

test("each stroke sounds once, on its own bell, at its moment", async () => {
  const { strokes, sound } = await ring(rounds, 15_000);
  assert.equal(strokes.length, 6);
  assertSounded(sound, strokes);
  assert.equal(peak(part(sound, 0, Math.floor(strokes[0].at))), 0);
});

test("a hurried peal has the same blows, three times as fast", async () => {
  const { strokes, sound } = await ring("70.2-110.4-0.1", 5000, "Hurry");
  assert.equal(strokes.length, 8);
  assertSounded(sound, strokes, 3);
});

test("bells that wait are silent until they strike, and then sound at their moments", async () => {
  const { strokes, sound } = await ring("60.1.10-100.4.33-40.11.36", 11_000);
  assert.equal(strokes.length, 9);
  assertSounded(sound, strokes);
  assert.equal(peak(part(sound, 0, 1394)), 0);
});

test("two strokes in the same millisecond both sound, each as it would alone", async () => {
  const [treble, middle] = ["80.9", "40.2.27"];
  const together = await ring(`${treble}-${middle}-0.1`, 4400);
  assert.deepEqual(together.strokes.map((it) => Math.round(it.at)), [4017, 4017]);
  for (const [bell, plan] of [["Treble", `${treble}-0.1-0.1`], ["Middle", `0.1-${middle}-0.1`]]) {
    const note = ({ sound }) => strength(part(sound, 4017, 4300), 4.15 * pitches[bell]);
    const share = note(together) / note(await ring(plan, 4400));
    assert(0.9 < share && share < 1.1, `the ${bell} has ${share} of its strength`);
  }
});

test("a clapper that knocks twice and then rests on the rim sounds just those knocks", async () => {
  const { strokes, sound } = await ring("0.1-0.1-170.1", 19_000);
  assert.equal(strokes.length, 15);
  assertSounded(sound, strokes);
});

test("bells that swing without a stroke make no sound at all", async () => {
  const { strokes, sound } = await ring("100.8-90.6-100.7", 15_000);
  assert.deepEqual(strokes, []);
  assert.equal(peak(sound), 0);
});

test("each bell sounds at its own pitch, from where it hangs, and rings on", async () => {
  for (const [plan, bell, side] of [
    ["50.2-0.1-0.1", "Treble", -1],
    ["0.1-50.1-0.1", "Middle", 0],
    ["0.1-0.1-50.2", "Tenor", 1],
  ]) {
    const { sound } = await ring(plan, 4000);
    const [{ at }] = blows(sound);
    const octave = (ratio) => strength(part(sound, at, at + 200), 2 * pitches[bell] * ratio);
    assert(octave(1) > 5 * Math.max(octave(0.97), octave(1.03)), `${bell} is out of tune`);

    const { left, right } = part(sound, at, at + 20);
    const balance = peak({ left: right, right }) / peak({ left, right: left });
    assert.equal(Math.round(Math.log2(balance)), side, `${bell} is on the wrong side`);
    assert(peak(part(sound, at + 2000)) > 0.005, `${bell} was cut short`);
  }
});

test("a harder blow is louder and brighter, and even a faint one can be heard", async () => {
  const heard = [];
  for (const tenor of ["70.6", "40.3", "50.1", "160.13"]) {
    const { strokes, sound } = await ring(`0.1-0.1-${tenor}`, 4200);
    const [{ at }] = blows(sound);
    const note = part(sound, at, at + 100);

    // The strike note is too low to be dulled, so it shows the volume alone.
    const volume = strength(note, pitches.Tenor);
    const brightness = strength(note, 14.7 * pitches.Tenor) / volume;
    heard.push({ loudness: strokes[0].loudness, volume, brightness, peak: peak(note) });
  }

  assert.deepEqual(heard.map((it) => it.loudness), [3, 13, 35, 93]);
  assert(heard[0].peak > 0.02, `the faintest peaks at ${heard[0].peak}`);
  for (const [i, harder] of heard.slice(1).entries()) {
    assert(harder.volume > 1.5 * heard[i].volume, JSON.stringify(heard));
    assert(harder.brightness > heard[i].brightness, JSON.stringify(heard));
  }
});

test("three bells at their hardest are loud, but don't clip", async () => {
  // In the second plan, waits bring a very hard blow from each within a millisecond.
  for (const plan of ["170.13-170.13-170.13", "160.13.17-170.13-130.13.16"]) {
    const loudest = peak((await ring(plan, 6000, "Hurry")).sound);
    assert(0.3 < loudest && loudest < 1, `the peak is ${loudest}`);
  }
});

test("a muted peal is silent", async () => {
  const { strokes, sound } = await ring(rounds, 4000, "Mute");
  assert.equal(strokes.length, 6);
  assert(peak(sound) < 1e-6, `the peak is ${peak(sound)}`);
});

test("muting stops a note that's ringing, and the strokes after unmuting are heard", async () => {
  const tab = await open("0.1-0.1-50.12");
  await tab.click("Release the bells");
  await tab.wait(2800);
  await tab.click("Mute");
  await tab.wait(1200);
  await tab.click("Unmute");
  await tab.wait(2000);
  const [strokes, sound] = [await drawn(tab), await tab.endRecording()];
  assert.deepEqual(strokes.map((it) => Math.round(it.at)), [2529, 3403, 4462, 5612]);
  assert(peak(part(sound, 2700, 2800)) > 0.05 && peak(part(sound, 3000, 4000)) < 1e-6);

  // Fading in isn't a blow, though it starts from nothing.
  const later = strokes.slice(2).map((it) => ({ ...it, at: it.at - 4100 }));
  assertSounded(part(sound, 4100), later);
});

test("no blow sounds after the bells are caught", async () => {
  const tab = await open(rounds);
  await tab.click("Release the bells");
  await tab.wait(1800);
  await tab.click("Catch the bells");
  await tab.wait(4000);
  const strokes = await drawn(tab);
  assert.equal(strokes.length, 3);
  assertSounded(await tab.endRecording(), strokes);
});

test("the strokes that Finish skips never sound, then or in the next peal", async () => {
  const tab = await open(rounds);
  await tab.click("Release the bells");
  await tab.wait(1792);
  const sounded = await drawn(tab);
  await tab.click("Finish");
  assert.deepEqual([sounded.length, (await drawn(tab)).length], [3, 6]);
  await tab.wait(4608);
  await tab.click("Release the bells");
  await tab.wait(4000);

  const [next, sound] = [await drawn(tab), await tab.endRecording()];
  assert.equal(next.length, 6);
  assertSounded(part(sound, 0, 6400), sounded);
  assertSounded(part(sound, 6400), next);
});

test("nothing that a phone call silenced sounds at the next release", async () => {
  // The call comes before any sound, as a note waits to start, or while some are ringing.
  for (const beforeCall of [0, 2560, 3600]) {
    const tab = await open("0.1-0.1-50.12");
    await tab.click("Release the bells");
    await tab.wait(beforeCall);
    await tab.run(() => ear.beginCall());
    await tab.wait(6400 - beforeCall);
    await tab.click("Catch the bells");
    await tab.run(() => ear.endCall({ resumes: false }));
    await tab.click("Release the bells");
    await tab.wait(4000);

    const [strokes, sound] = [await drawn(tab), part(await tab.endRecording(), 6400)];
    assert.equal(strokes.length, 2);
    assert.equal(peak(part(sound, 0, 2500)), 0);
    assertSounded(sound, strokes);
  }
});

test("when a call ends partway through a peal, only the strokes after it sound", async () => {
  const tab = await open("0.1-0.1-50.12");
  await tab.run(() => ear.beginCall());
  await tab.click("Release the bells");
  await tab.wait(4000);
  await tab.run(() => ear.endCall({ resumes: true }));
  await tab.wait(2000);
  const strokes = await drawn(tab);
  assert.equal(strokes.length, 4);
  assertSounded(await tab.endRecording(), strokes.slice(2));
});

test("a stroke that a phone call cut off doesn't sound when the call ends", async () => {
  const tab = await open("0.1-0.1-50.12");
  await tab.click("Release the bells");
  await tab.wait(2560);
  await tab.run(() => ear.beginCall());
  await tab.wait(9600);
  await tab.run(() => ear.endCall({ resumes: true }));
  await tab.wait(1000);
  assert.deepEqual(blows(await tab.endRecording()), []);
});

test("whenever a call comes, all is silent after it until a clapper next strikes", async () => {
  // These are before, at and after the first stroke, and after the last. All are whole frames.
  for (const callAt of [2512, 2544, 2560, 2576, 2720, 3440, 9600]) {
    const tab = await open("0.1-0.1-50.12");
    await tab.click("Release the bells");
    await tab.wait(callAt);
    await tab.run(() => ear.beginCall());
    await tab.wait(1280);
    await tab.run(() => ear.endCall({ resumes: true }));
    const missed = (await drawn(tab)).length;
    await tab.wait(1600);

    const end = callAt + 1280;
    const later = (await drawn(tab)).slice(missed).map((it) => ({ ...it, at: it.at - end }));
    const sound = part(await tab.endRecording(), end);
    const quiet = part(sound, 0, Math.floor(later[0]?.at ?? Infinity));
    assert.equal(peak(quiet), 0, `a call at ${callAt} ms left some sound behind`);
    if (later.length > 0) assertSounded(sound, later);
  }
});

test("a phone call doesn't unmute the bells", async () => {
  const tab = await open("0.1-0.1-50.12");
  for (const label of ["Mute", "Release the bells"]) await tab.click(label);
  await tab.wait(1000);
  await tab.run(() => ear.beginCall());
  await tab.run(() => ear.endCall({ resumes: true }));
  await tab.wait(3000);
  assert.equal((await drawn(tab)).length, 2);
  assert(peak(await tab.endRecording()) < 1e-6);
});
