#!/usr/bin/env node
// Presses the built page twice in quick succession, on slow devices and fast ones.
import assert from "node:assert/strict";
import { after, test } from "node:test";
import { openBrowser } from "./support/chromium.mjs";
import { chip, progress, visit } from "./support/visit.mjs";

const browser = await openBrowser(process.env.SITE);
after(() => browser.close());

const butterfly = progress("kesh", { kesh: "BUT-ter-fly" });

test("on a slow phone, a double tap on Remove takes one of 500 words", async () => {
  const letter = (number) => String.fromCharCode(97 + number);
  const words = Array.from({ length: 500 }, (_, n) => `BREN-dan-${letter(Math.floor(n / 26))}${letter(n % 26)}`);
  const page = await visit(browser, { size: [390, 844], isTouch: true, saved: { taught: { words } } });
  await page.press("My words");
  await page.slowDown(6);
  await page.press("#remove-BREN-dan-by", { times: 2, gap: 180 });
  const left = (await page.stored("taught")).words;
  await page.close();
  assert.deepEqual(words.filter((word) => !left.includes(word)), ["BREN-dan-by"]);
});

for (const x of [162, 55]) {
  test(`on a slow phone, a double tap in Dances at (${x}, 468) only opens the dance`, async () => {
    const saved = { progress: progress("kesh", { ocean: "VEG-e-TAR-i-an NONE-the-LESS" }) };
    const page = await visit(browser, { size: [360, 740], isTouch: true, saved });
    await page.press("Dances");
    await page.slowDown(6);
    await page.pressAt([{ x, y: 468 }, { x, y: 468 }], { gap: 150 });
    const shown = [await page.laid(), (await page.stored("progress")).attempts.ocean.is_hinted];
    await page.close();
    assert.deepEqual(shown, ["VEG e TAR i an NONE the LESS", false]);
  });
}

test("on a slow phone, a double tap on a listed word lays no other", async () => {
  const page = await visit(browser, { size: [390, 844], isTouch: true, saved: { progress: butterfly } });
  await page.slowDown(6);
  await page.press(chip("YES-ter-year"), { times: 2, gap: 180 });
  const laid = await page.laid();
  await page.close();
  assert.equal(laid, "BUT ter fly YES ter year");
});

test("a double click lays a word once, but a later click and quick ones on Take back count", async () => {
  const page = await visit(browser, { saved: { progress: butterfly } });
  await page.press(chip("YES-ter-day"), { times: 2, gap: 120 });
  const laid = [await page.laid()];
  await page.press(chip("YES-ter-day"), { pause: 1000 });
  laid.push(await page.laid());
  await page.press("Take back", { times: 2, gap: 200 });
  laid.push(await page.laid());
  await page.close();
  assert.deepEqual(laid, ["BUT ter fly YES ter day", "BUT ter fly YES ter day YES ter day", "BUT ter fly"]);
});
