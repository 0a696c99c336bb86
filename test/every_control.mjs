#!/usr/bin/env node
// Double-presses every kind of control on every screen of the built page.
import assert from "node:assert/strict";
import { after, test } from "node:test";
import { openBrowser } from "./support/chromium.mjs";
import { openScreen } from "./support/screens.mjs";

const browser = await openBrowser(process.env.SITE);
after(() => browser.close());

const desktop = { size: [1280, 800] };
const phone = { size: [390, 844], isTouch: true };

// Each screen, with the device that it's tried on and the part of it whose controls are pressed.
const trials = [
  ["an empty sheet", desktop, "body"],
  ["a dead end", phone, ".paper"],
  ["a medal", desktop, ".paper"],
  ["the offer of Undo", phone, ".messages"],
  ["a link", phone, ".paper"],
  ["Dances", phone, "dialog"],
  ["Make your own", phone, "dialog"],
  ["My words", phone, "dialog"],
];

// This runs in the page. It numbers the controls, but only the first two in a row of like ones.
function numberControls(within) {
  const rows = [".alphabet", ".shelf", ".segmented", ".bars", "ul"].join();
  const controls = [...the(within).querySelectorAll("button:enabled, label")];
  const tried = controls.filter((it, index) => {
    const row = it.closest(rows);
    return !row || controls.slice(0, index).filter((other) => row.contains(other)).length < 2;
  });
  tried.forEach((it, number) => { it.dataset.number = number; });
  return tried.map((it) => it.ariaLabel ?? it.textContent);
}

// So does this. It's all that a press can change, apart from the dancing.
function outcome() {
  return {
    saved: { ...localStorage },
    texts: all(".laid, [role=status], dialog, .toast").map((it) => it.textContent),
    chosen: all("[aria-pressed=true], :checked").map((it) => it.ariaLabel ?? it.textContent),
  };
}

for (const [name, device, within] of trials) {
  test(`on ${name}, the second half of a double press changes nothing, however late it comes`, { concurrency: 6 }, async (t) => {
    const survey = await openScreen(browser, name, device);
    const labels = await survey.run(numberControls, within);
    await survey.close();
    assert.ok(labels.length > 0);

    await Promise.all(labels.map((label, number) => t.test(label, async () => {
      const page = await openScreen(browser, name, device);
      await page.run(numberControls, within);
      const point = await page.middleOf(`[data-number='${number}']`);
      await page.pressAt([point]);
      const first = await page.run(outcome);

      // A finger never comes down in just the same place.
      await page.pressLate({ x: point.x + 3, y: point.y - 3 }, 200);
      const second = await page.run(outcome);
      await page.close();
      if (/^(Take back|Bar \d+, beat)/.test(label)) assert.notDeepEqual(second.saved, first.saved);
      else assert.deepEqual(second, first);
    })));
  });
}
