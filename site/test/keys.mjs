#!/usr/bin/env node
// Presses the built page's keys in other layouts, which a page test has no way to choose.
import assert from "node:assert/strict";
import { after, test } from "node:test";
import { startBrowser } from "./browser.mjs";

const browser = await startBrowser(process.env.SITE);
after(() => browser.stop());

const state = (tab) =>
  tab.run(() => ({
    sentence: document.querySelector(".release-bar [role=status]").textContent,
    isHurried: document.querySelector(".hurry input").checked,
    isMuted: document.querySelector("[aria-label=Unmute]") !== null,
  }));

// The letters are what the keys in the places of R, H, M and F give.
async function assertKeysWork([r, h, m, f]) {
  const tab = await browser.open("/");
  await tab.press(r, "KeyR");
  assert.deepEqual(await state(tab), { sentence: "Listen…", isHurried: false, isMuted: false });
  await tab.press(h, "KeyH");
  assert.deepEqual(await state(tab), { sentence: "Listen…", isHurried: true, isMuted: false });
  await tab.press(m, "KeyM");
  assert.deepEqual(await state(tab), { sentence: "Listen…", isHurried: true, isMuted: true });
  await tab.press(f, "KeyF");
  assert.equal((await state(tab)).sentence, "That was 15 strokes, which is 8 too many.");
}

test("in a Russian layout, the keys go by their places", () => assertKeysWork("крьа"));

test("in a Dvorak layout, they go by their letters", async () => {
  const tab = await browser.open("/");
  const before = await state(tab);
  await tab.press("p", "KeyR");
  assert.deepEqual(await state(tab), before);
  await tab.press("r", "KeyO");
  assert.equal((await state(tab)).sentence, "Listen…");
});

// Thai and Hindi have vowel and tone signs on some of those keys, and the last has Caps Lock on.
const layouts = {
  Greek: "ρημφ",
  Hebrew: "ריצכ",
  Arabic: "قاةب",
  Armenian: "րհմֆ",
  Georgian: "რჰმფ",
  Korean: "ㄱㅗㅡㄹ",
  Thai: ["พ", "\u0e49", "ท", "ด"],
  Hindi: ["\u0940", "प", "स", "\u093f"],
  Ukrainian: "КРЬА",
};

for (const [name, letters] of Object.entries(layouts)) {
  test(`in ${name}, the keys go by their places too`, () => assertKeysWork(letters));
}

const [alt, ctrl, shift] = [1, 2, 8];

test("a Latin letter, a sign or a browser's own shortcut never goes by its place", async () => {
  const tab = await browser.open("/");
  const before = await state(tab);
  for (const code of ["KeyR", "KeyH", "KeyM"]) {
    for (const key of [..."péığßøệ,;5€µ№", "Dead", "Unidentified"]) await tab.press(key, code);
    for (const modifier of [alt, ctrl]) await tab.press("к", code, modifier);
    assert.deepEqual(await state(tab), before);
  }
});

test("the help opens by a question mark, or by a letter in its place", async () => {
  for (const [key, code] of [["?", "Digit7"], ["ฦ", "Slash"]]) {
    const tab = await browser.open("/");
    const showsHelp = () => tab.run(() => document.querySelector("dialog") !== null);
    await tab.press("ฝ", "Slash");
    assert(!(await showsHelp()));
    await tab.press(key, code, shift);
    assert(await showsHelp());
  }
});
