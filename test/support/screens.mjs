// The page's screens, for the scripts that go through them one by one.
import { progress, visit } from "./visit.mjs";

const oneWord = "BUT-ter-fly";
const finished = "BUT-ter-fly YES-ter-day YO-del-er RAIN";
const names = ["BREN-da", "mc-CAR-thy"];

// `words` are on The Kesh at first, and `taught` in My words. Then `opener` is pressed, `typed` goes
// into a field, and `pressed` is pressed.
const screens = {
  "an empty sheet": {},
  "a sheet with one word": { words: oneWord },
  "a word that's held up": { words: oneWord, typed: ["word", "yellowhammer"] },
  "a dead end": { words: "BUT-ter-fly YES-ter-day YOKE" },
  "a dead end with words waiting": { words: "BUT-ter-fly YOKE eh" },
  "a medal": { words: finished },
  "the offer of Undo": { words: finished, opener: "Start over" },
  "a link": { address: `/?dance=kesh&words=${finished.replaceAll(" ", ".")}` },
  "Dances": { words: finished, opener: "Dances" },
  "Make your own": { opener: "Make your own" },
  "How to play": { opener: "How to play" },

  // These are of one length, so that each one's Remove moves to where the last one's was.
  "My words": { taught: ["BAZ", "CAZ", "DAZ"], opener: "My words", typed: ["new-word", "eh"] },
  "a word that's being marked": { taught: names, opener: "My words", typed: ["new-word", "bren-dan"], pressed: "#part-0" },
  "a removal": { taught: names, opener: "My words", pressed: ".taught button" },
};

// `device` has the options of `visit` that say what the page is shown on.
export async function openScreen(browser, name, device) {
  const { address, words, taught = [], opener, typed, pressed } = screens[name];
  const saved = { taught: { words: taught }, progress: progress("kesh", words ? { kesh: words } : {}) };
  const page = await visit(browser, { ...device, address, saved });
  if (opener) await page.press(opener);
  if (typed) await page.type(...typed);
  if (pressed) await page.press(pressed);
  return page;
}
