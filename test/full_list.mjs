#!/usr/bin/env node
// Times the built page with 500 of the longest words taught, all under one letter.
import assert from "node:assert/strict";
import { after, test } from "node:test";
import { openBrowser } from "./support/chromium.mjs";
import { progress, twoLetters, visit } from "./support/visit.mjs";

// Each takes a small part of this on a desktop computer. The rest allows for a busy machine.
const slowestMilliseconds = 3000;

const stem = "SSSSSSSSSS-ssssssssss-ssssssssss-SSSSSSSSSS-ssssssssss-ssssssss";
const words = Array.from({ length: 499 }, (_, number) => stem + twoLetters(number));

const browser = await openBrowser(process.env.SITE);
after(() => browser.close());

test("the page stays quick with 500 pronunciations taught", async () => {
  const page = await visit(browser, { saved: { taught: { words }, progress: progress("spear", {}) } });
  const count = (selector) => page.run((selector) => all(selector).length, selector);

  const times = { open: page.openingTime };
  times.browse = await page.press("S");
  assert.equal(await count("[role=option] .whose"), 499);
  times.type = await page.type("word", "s");
  times["type more"] = await page.type("word", "s");
  times.hint = await page.press("Hint");
  times.lay = await page.press("[role=option]");
  assert.equal(await count(".laid.first"), 1);

  times.list = await page.press("My words");
  times["type a new word"] = await page.type("new-word", "eh");
  times.teach = await page.press("Keep it");
  assert.equal(await count(".taught li"), 500);
  times.remove = await page.press(".taught li:nth-child(251) button");
  times["remove another"] = await page.press(".taught button");
  assert.equal(await count(".taught li"), 498);
  await page.close();

  console.log(times);
  for (const [step, time] of Object.entries(times)) {
    assert.ok(time < slowestMilliseconds, `${step} took ${time} ms`);
  }
});
