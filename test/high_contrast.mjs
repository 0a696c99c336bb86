#!/usr/bin/env node
// Looks at the built page's pixels with forced colors, as in a high-contrast theme.
import assert from "node:assert/strict";
import { after, test } from "node:test";
import { openBrowser } from "./support/chromium.mjs";
import { look, scale } from "./support/eye.mjs";
import { chip, progress, visit } from "./support/visit.mjs";

const browser = await openBrowser(process.env.SITE);
after(() => browser.close());

function show(scheme) {
  const media = { "forced-colors": "active", "prefers-color-scheme": scheme, "prefers-reduced-motion": "reduce" };
  const saved = { taught: { words: ["mc-CAR-thy"] }, progress: progress("kesh", { kesh: "BUT-ter-fly" }) };
  return visit(browser, { media, saved, scale });
}

for (const scheme of ["dark", "light"]) {
  test(`in a ${scheme} theme, the steps, the places, the pace and a division can be seen`, async () => {
    const page = await show(scheme);
    await page.middleOf(chip("YES-ter-day"));
    let eye = await look(page);
    const seen = {
      steps: await eye.marks(".sheet .mark"),
      listed: await eye.marks(`${chip("YES-ter-day")} .mark`),
      places: (await eye.outlines(".syllable:not(.laid)")).join(" "),
      word: (await eye.outlines(".laid")).join(" "),
      unreadable: await eye.unreadable(".controls"),
    };

    await page.press("My words");
    await page.type("new-word", "bren-dan");
    eye = await look(page);
    const [widest, next] = (await eye.inks(".gap")).sort((a, b) => b - a);
    seen.divisionStandsOut = widest > 3 * next && (await eye.inks(".gap[aria-pressed=true]"))[0] === widest;
    const letters = await eye.inks(".letter > span");
    await page.run(() => all(".gap").forEach((gap) => gap.remove()));
    seen.lettersAreClear = String(await (await look(page)).inks(".letter > span")) === String(letters);
    await page.close();

    assert.deepEqual(seen, {
      steps: "XxxXxxXxxX",
      listed: "Xxx",
      places: "(=) (=) (=) (=) (=) (=) (=)",
      word: "(= = =)",
      unreadable: [],
      divisionStandsOut: true,
      lettersAreClear: true,
    });
  });
}
