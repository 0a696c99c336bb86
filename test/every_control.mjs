#!/usr/bin/env node
// Double-presses every kind of control on every screen of the built page.
import assert from "node:assert/strict";
import { after, test } from "node:test";
import { openBrowser } from "./support/chromium.mjs";
import { progress, visit } from "./support/visit.mjs";

const browser = await openBrowser(process.env.SITE);
after(() => browser.close());

const finished = progress("kesh", { kesh: "BUT-ter-fly YES-ter-day YO-del-er RAIN" });
const taught = { words: ["BAZ", "CAZ", "DAZ"] };

// Each screen, with the button that opens it and what's typed there.
const screens = {
  "an empty sheet": { within: "body", isMouse: true },
  "a dead end": { saved: { progress: progress("kesh", { kesh: "BUT-ter-fly YES-ter-day YOKE" }) }, within: ".paper" },
  "a medal": { saved: { progress: finished }, within: ".paper", isMouse: true },
  "Undo": { saved: { progress: finished }, opener: "Start over", within: ".messages" },
  "a link": { address: "/?dance=kesh&words=BUT-ter-fly.YES-ter-day.YO-del-er.RAIN", within: ".paper" },
  "Dances": { saved: { progress: finished }, opener: "Dances", within: "dialog" },
  "Make your own": { opener: "Make your own", within: "dialog" },
  "My words": { saved: { taught }, opener: "My words", typed: "eh", within: "dialog" },
};

async function show({ opener, typed, isMouse, ...options }) {
  const page = await visit(browser, { ...options, isTouch: !isMouse, size: isMouse ? [1280, 800] : [390, 844] });
  if (opener) await page.press(opener);
  if (typed) await page.type("new-word", typed);
  return page;
}

// This runs in the page. It numbers the controls, but only the first two in a row of like ones.
function numberControls(within) {
  const rows = [".alphabet", ".shelf", ".segmented", ".bars", "ul"].join();
  const controls = [...the(within).querySelectorAll("button:enabled, label")];
  const tried = controls.filter((it, index) => {
    const row = it.closest(rows);
    return !row || controls.slice(0, index).filter((other) => row.contains(other)).length < 2;
  });
  tried.forEach((it, number) => { it.dataset.number = number; });
  return tried.map((it) => it.ariaLabel ?? it.textContent);
}

// So does this. It's all that a press can change, apart from the dancing.
function outcome() {
  return {
    saved: { ...localStorage },
    texts: all(".laid, [role=status], dialog, .toast").map((it) => it.textContent),
    chosen: all("[aria-pressed=true], :checked").map((it) => it.ariaLabel ?? it.textContent),
  };
}

for (const [name, screen] of Object.entries(screens)) {
  test(`on ${name}, the second half of a double press changes nothing, however late it comes`, { concurrency: 6 }, async (t) => {
    const survey = await show(screen);
    const labels = await survey.run(numberControls, screen.within);
    await survey.close();
    assert.ok(labels.length > 0);

    await Promise.all(labels.map((label, number) => t.test(label, async () => {
      const page = await show(screen);
      await page.run(numberControls, screen.within);
      const point = await page.middleOf(`[data-number='${number}']`);
      await page.pressAt([point]);
      const first = await page.run(outcome);

      // A finger never comes down in just the same place.
      await page.pressLate({ x: point.x + 3, y: point.y - 3 }, 200);
      const second = await page.run(outcome);
      await page.close();
      if (/^(Take back|Bar \d+, beat)/.test(label)) assert.notDeepEqual(second.saved, first.saved);
      else assert.deepEqual(second, first);
    })));
  });
}
