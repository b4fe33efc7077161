#!/usr/bin/env node
// Tries the built page in a browser that lets it down, in ways that a page test can't arrange.
import assert from "node:assert/strict";
import { after, test } from "node:test";
import { setTimeout as sleep } from "node:timers/promises";
import { startBrowser } from "./browser.mjs";

const browser = await startBrowser(process.env.SITE);
after(() => browser.stop());

const sentence = async (tab) => (await tab.texts(".release-bar [role=status]")).join("");

test("a link that the browser won't copy is shown, and stays on show", async () => {
  const tab = await browser.open("/?bells=70.2.0-110.4.15-50.12.0");
  await tab.run(() => {
    const refuse = () => Promise.reject(new DOMException("Refused.", "NotAllowedError"));
    Object.assign(navigator.clipboard, { write: refuse, writeText: refuse });
    document.execCommand = () => false;
  });

  assert.deepEqual(await tab.texts(".wait b"), ["0 s", "1.5 s", "0 s"]);
  await tab.click("Copy link");

  // A notice's timer runs on the real clock. The one that greeted the link shows that it does.
  const notice = /^Copy this link: http:\S+\/\?bells=70\.2-110\.4\.15-50\.12$/m;
  const screen = () => tab.run(() => document.body.innerText);
  assert.match(await screen(), notice);
  assert.match(await screen(), /Someone has set these bells/);
  await sleep(15_000);
  await tab.wait(1000);
  assert.match(await screen(), notice);
  assert.doesNotMatch(await screen(), /Someone has set these bells/);
});

test("with no Web Audio, a request can still be met", async () => {
  const tab = await browser.open("/");
  await tab.run(() => delete window.AudioContext);
  for (const bell of ["Treble", "Middle"]) await tab.slide(`${bell} height`, 0);
  for (const label of ["Mute", "Unmute", "Release the bells"]) await tab.click(label);
  await tab.wait(15_000);
  assert.equal(await sentence(tab), "Just what was asked for!");
  assert.deepEqual(await tab.texts(".score"), ["1 of 12 done"]);
});

test("after a stall, the peal moves on by just a quarter of a second, and ends as ever", async () => {
  const tab = await browser.open("/");

  // In milliseconds, along a timeline of 20 s.
  const playhead = async () =>
    200 * parseFloat(await tab.run(() => document.querySelector(".playhead").getAttribute("x1")));

  await tab.click("Release the bells");
  await tab.wait(1000);
  const before = await playhead();
  await tab.run(() => ear.stall(4000));
  await tab.wait(1);
  assert.equal(Math.round((await playhead()) - before), 250);
  await tab.wait(16_000);
  assert.equal(await sentence(tab), "That was 15 strokes, which is 8 too many.");
});
