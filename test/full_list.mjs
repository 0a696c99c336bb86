#!/usr/bin/env node
// Times the built page with 500 of the longest words taught, all under one letter.
import assert from "node:assert/strict";
import { after, test } from "node:test";
import { openBrowser } from "./support/chromium.mjs";

// Each takes a small part of this on a desktop computer. The rest allows for a busy machine.
const slowestMilliseconds = 3000;

const letter = (number) => String.fromCharCode(97 + number);
const words = Array.from({ length: 499 }, (_, number) => {
  const last = `ssssssss${letter(Math.floor(number / 26))}${letter(number % 26)}`;
  return `SSSSSSSSSS-ssssssssss-ssssssssss-SSSSSSSSSS-ssssssssss-${last}`;
});

const preload = `
  localStorage.taught ??= ${JSON.stringify(JSON.stringify({ words }))};
  localStorage.progress ??= '{"current":"spear"}';
  localStorage.settings ??= '{"is_muted":true}';
`;
const browser = await openBrowser(process.env.SITE, preload);
after(() => browser.close());

// This runs in the page. It returns how long each step took to be drawn.
async function play() {
  const all = (selector) => [...document.querySelectorAll(selector)];
  const drawn = () => new Promise((done) => requestAnimationFrame(() => setTimeout(done)));
  const click = (label) => all("button").find((it) => (it.ariaLabel ?? it.textContent) === label).click();
  function type(id, text) {
    document.getElementById(id).value = text;
    document.getElementById(id).dispatchEvent(new InputEvent("input", { bubbles: true }));
  }

  const times = {};
  async function time(name, step) {
    const start = performance.now();
    step();
    await drawn();
    times[name] = Math.round(performance.now() - start);
  }

  while (all("[role=option]").length === 0) await drawn();
  times.open = Math.round(performance.now());
  await time("browse", () => click("S"));
  const shown = all("[role=option] .whose").length;
  await time("type", () => type("word", "s"));
  await time("type more", () => type("word", "ss"));
  await time("hint", () => click("Hint"));
  await time("lay", () => all("[role=option]")[0].click());
  await time("list", () => click("My words"));
  await time("type a new word", () => type("new-word", "eh"));
  await time("teach", () => click("Keep it"));
  const taught = all(".taught li").length;
  await time("remove", () => all(".taught button")[250].click());
  await time("remove another", () => all(".taught button")[0].click());
  const left = all(".taught li").length;
  return { times, shown, laid: all(".laid.first").length, taught, left };
}

test("the page stays quick with 500 pronunciations taught", async () => {
  const { times, ...counts } = await browser.run("/", play);
  console.log(times);
  assert.deepEqual(counts, { shown: 499, laid: 1, taught: 500, left: 498 });
  for (const [step, time] of Object.entries(times)) {
    assert.ok(time < slowestMilliseconds, `${step} took ${time} ms`);
  }
});
