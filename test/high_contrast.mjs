#!/usr/bin/env node
// Looks at the built page's pixels with forced colors, as in a high-contrast theme.
import assert from "node:assert/strict";
import { after, describe, test } from "node:test";
import { openBrowser } from "./support/chromium.mjs";
import { look, scale } from "./support/eye.mjs";
import { chip, progress, visit } from "./support/visit.mjs";

const browser = await openBrowser(process.env.SITE);
after(() => browser.close());

function show(scheme, words = "BUT-ter-fly") {
  const media = { "forced-colors": "active", "prefers-color-scheme": scheme, "prefers-reduced-motion": "reduce" };
  const saved = { taught: { words: ["BREN-da", "mc-CAR-thy"] }, progress: progress("kesh", { kesh: words }) };
  return visit(browser, { media, saved, scale, size: [1000, 620] });
}

for (const scheme of ["dark", "light"]) {
  test(`in a ${scheme} theme, the steps, the places, the pace and a division can be seen`, async () => {
    const page = await show(scheme);
    await page.middleOf(chip("YES-ter-day"));
    let eye = await look(page);
    const seen = {
      steps: await eye.marks(".sheet .mark"),
      listed: await eye.marks(`${chip("YES-ter-day")} .mark`),
      places: (await eye.outlines(".syllable:not(.laid)")).join(" "),
      word: (await eye.outlines(".laid")).join(" "),
      unreadable: await eye.unreadable(".controls"),
    };

    await page.press("My words");
    await page.type("new-word", "bren-dan");
    eye = await look(page);
    const [widest, next] = (await eye.inks(".gap")).sort((a, b) => b - a);
    seen.divisionStandsOut = widest > 3 * next && (await eye.inks(".gap[aria-pressed=true]"))[0] === widest;
    const letters = await eye.inks(".letter > span");
    await page.run(() => all(".gap").forEach((gap) => gap.remove()));
    seen.lettersAreClear = String(await (await look(page)).inks(".letter > span")) === String(letters);
    await page.close();

    assert.deepEqual(seen, {
      steps: "XxxXxxXxxX",
      listed: "Xxx",
      places: "(=) (=) (=) (=) (=) (=) (=)",
      word: "(= = =)",
      unreadable: [],
      divisionStandsOut: true,
      lettersAreClear: true,
    });
  });
}

// Each screen has the steps that lead to it, and the states that have to show there. A state is
// given as an element, and a class or an ARIA attribute to turn over on it.
const screens = {
  "the sheet": {
    states: [
      [".step", "sounding"], [".step .laid", "sounding"], [".step:nth-child(6)", "sounding"], [".next", "next"],
      [".laid.last", "last"], [".controls .segmented button", "aria-pressed"], [".lengths button", "aria-pressed"],
      ["[aria-label=Mute]", "aria-pressed"],
    ],
  },
  "a word that's held up": { typed: ["word", "yellowhammer"], states: [[".picker", "choosing"]] },
  "a dead end with words waiting": { words: "BUT-ter-fly YOKE eh", states: [] },
  "a medal": { words: "BUT-ter-fly YES-ter-day YO-del-er RAIN", states: [] },
  "a removal": { opener: "My words", pressed: ".taught button", states: [] },
  "the alphabet": { opener: "Start over", states: [[".alphabet button:nth-child(2)", "aria-pressed"]] },
  "Dances": { opener: "Dances", states: [["li:nth-child(2) button", "aria-current"]] },
  "Make your own": {
    opener: "Make your own",
    states: [[".pad", "lit"], [".pad:nth-child(7)", "opens-bar"], ["dialog .segmented button", "aria-pressed"]],
  },
  "My words": {
    opener: "My words",
    typed: ["new-word", "bren-dan"],
    pressed: "#part-0",
    states: [["#part-0", "lit"], ["#part-4", "lit"], ["#part-4", "aria-pressed"], ["#gap-1", "aria-pressed"]],
  },
  "How to play": { opener: "How to play", states: [] },
};

// This runs in the page. A step, and not its syllable, has the class "sounding".
function turnOver(selector, state) {
  const element = globalThis.turned ?? the(selector);
  globalThis.turned = globalThis.turned ? undefined : element;
  element.dataset.watched = "";
  if (state.startsWith("aria-")) element.setAttribute(state, element.getAttribute(state) !== "true");
  else (state === "sounding" ? element.closest(".step") : element).classList.toggle(state);
  if (!globalThis.turned) delete element.dataset.watched;
}

for (const scheme of ["dark", "light"]) describe(`a ${scheme} theme`, { concurrency: 4 }, () => {
  for (const [name, { words, opener, typed, pressed, states }] of Object.entries(screens)) {
    test(`every mark, text and state can be seen on ${name}`, async () => {
      const page = await show(scheme, words);
      if (opener) await page.press(opener);
      if (typed) await page.type(...typed);
      if (pressed) await page.press(pressed);

      async function expectClear() {
        const eye = await look(page);
        const meant = await eye.meant(".mark");
        assert.match(meant, /X.*x/);
        assert.equal(await eye.marks(".mark"), meant);
        assert.deepEqual(await eye.unreadable("body"), []);
        return eye;
      }

      await expectClear();
      for (const [selector, state] of states) {
        await look(page);
        await page.run(turnOver, selector, state);
        const eye = await expectClear();
        assert.ok(await eye.changes("[data-watched]") >= 40, `${state} doesn't show on ${selector}`);
        await page.run(turnOver, selector, state);
      }
      await page.close();
    });
  }
});
