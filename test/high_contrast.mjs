#!/usr/bin/env node
// Looks at the built page's pixels with forced colors, as in a high-contrast theme.
import assert from "node:assert/strict";
import { after, describe, test } from "node:test";
import { openBrowser } from "./support/chromium.mjs";
import { look, scale } from "./support/eye.mjs";
import { openScreen } from "./support/screens.mjs";
import { chip } from "./support/visit.mjs";

const browser = await openBrowser(process.env.SITE);
after(() => browser.close());

function themed(scheme) {
  const media = { "forced-colors": "active", "prefers-color-scheme": scheme, "prefers-reduced-motion": "reduce" };
  return { media, scale, size: [1000, 620] };
}

for (const scheme of ["dark", "light"]) {
  test(`in a ${scheme} theme, the steps, the places, the pace and a division can be seen`, async () => {
    const page = await openScreen(browser, "a sheet with one word", themed(scheme));
    await page.middleOf(chip("YES-ter-day"));
    let eye = await look(page);
    const seen = {
      steps: await eye.marks(".sheet .mark"),
      listed: await eye.marks(`${chip("YES-ter-day")} .mark`),
      places: (await eye.outlines(".syllable:not(.laid)")).join(" "),
      word: (await eye.outlines(".laid")).join(" "),
      unreadable: await eye.unreadable(".controls"),
    };

    await page.press("My words");
    await page.type("new-word", "bren-dan");
    eye = await look(page);
    const [widest, next] = (await eye.inks(".gap")).sort((a, b) => b - a);
    seen.divisionStandsOut = widest > 3 * next && (await eye.inks(".gap[aria-pressed=true]"))[0] === widest;
    const letters = await eye.inks(".letter > span");
    await page.run(() => all(".gap").forEach((gap) => gap.remove()));
    seen.lettersAreClear = String(await (await look(page)).inks(".letter > span")) === String(letters);
    await page.close();

    assert.deepEqual(seen, {
      steps: "XxxXxxXxxX",
      listed: "Xxx",
      places: "(=) (=) (=) (=) (=) (=) (=)",
      word: "(= = =)",
      unreadable: [],
      divisionStandsOut: true,
      lettersAreClear: true,
    });
  });
}

// The states that have to show on each screen. A state is given as an element, and a class or an ARIA
// attribute to turn over on it.
const statesOn = {
  "a sheet with one word": [
    [".step", "sounding"], [".step .laid", "sounding"], [".step:nth-child(6)", "sounding"], [".next", "next"],
    [".laid.last", "last"], [".controls .segmented button", "aria-pressed"], [".lengths button", "aria-pressed"],
    ["[aria-label=Mute]", "aria-pressed"],
  ],
  "a word that's held up": [[".picker", "choosing"]],
  "a dead end with words waiting": [],
  "a medal": [],
  "a removal": [],
  "the offer of Undo": [[".alphabet button:nth-child(2)", "aria-pressed"]],
  "Dances": [["li:nth-child(2) button", "aria-current"]],
  "Make your own": [[".pad", "lit"], [".pad:nth-child(7)", "opens-bar"], ["dialog .segmented button", "aria-pressed"]],
  "a word that's being marked": [
    ["#part-0", "lit"], ["#part-4", "lit"], ["#part-4", "aria-pressed"], ["#gap-1", "aria-pressed"],
  ],
  "How to play": [],
};

// These two run in the page. The element is marked first, since a selector such as ".next" no longer
// finds it once its state is turned over.
function watch(selector) {
  the("[data-watched]")?.removeAttribute("data-watched");
  the(selector).dataset.watched = "";
}

// A step, and not its syllable, has the class "sounding".
function turnOver(state) {
  const element = the("[data-watched]");
  if (state.startsWith("aria-")) element.setAttribute(state, element.getAttribute(state) !== "true");
  else (state === "sounding" ? element.closest(".step") : element).classList.toggle(state);
}

for (const scheme of ["dark", "light"]) describe(`a ${scheme} theme`, { concurrency: 4 }, () => {
  for (const [name, states] of Object.entries(statesOn)) {
    test(`every mark, text and state can be seen on ${name}`, async () => {
      const page = await openScreen(browser, name, themed(scheme));

      async function expectClear() {
        const eye = await look(page);
        const meant = await eye.meant(".mark");
        assert.match(meant, /X.*x/);
        assert.equal(await eye.marks(".mark"), meant);
        assert.deepEqual(await eye.unreadable("body"), []);
        return eye;
      }

      await expectClear();
      for (const [selector, state] of states) {
        await page.run(watch, selector);
        await look(page);
        await page.run(turnOver, state);
        const eye = await expectClear();
        assert.ok(await eye.changes("[data-watched]") >= 40, `${state} doesn't show on ${selector}`);
        await page.run(turnOver, state);
      }
      await page.close();
    });
  }
});
