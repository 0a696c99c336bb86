#!/usr/bin/env node
// Presses the built page twice in quick succession, on slow devices and fast ones.
import assert from "node:assert/strict";
import { after, test } from "node:test";
import { openBrowser } from "./support/chromium.mjs";
import { chip, progress, twoLetters, visit } from "./support/visit.mjs";

const browser = await openBrowser(process.env.SITE);
after(() => browser.close());

const butterfly = progress("kesh", { kesh: "BUT-ter-fly" });

test("on a slow phone, a double tap on Remove takes one of 500 words", async () => {
  const words = Array.from({ length: 500 }, (_, number) => `BREN-dan-${twoLetters(number)}`);
  const page = await visit(browser, { size: [390, 844], isTouch: true, saved: { taught: { words } } });
  await page.press("My words");
  await page.slowDown(6);
  await page.press("#remove-BREN-dan-by", { times: 2, gap: 180 });
  const left = (await page.stored("taught")).words;
  await page.close();
  assert.deepEqual(words.filter((word) => !left.includes(word)), ["BREN-dan-by"]);
});

for (const x of [162, 55]) {
  test(`on a slow phone, a double tap in Dances at (${x}, 468) only opens the dance`, async () => {
    const saved = { progress: progress("kesh", { ocean: "VEG-e-TAR-i-an NONE-the-LESS" }) };
    const page = await visit(browser, { size: [360, 740], isTouch: true, saved });
    await page.press("Dances");
    await page.slowDown(6);
    await page.pressAt([{ x, y: 468 }, { x, y: 468 }], { gap: 150 });
    const shown = [await page.laid(), (await page.stored("progress")).attempts.ocean.is_hinted];
    await page.close();
    assert.deepEqual(shown, ["VEG e TAR i an NONE the LESS", false]);
  });
}

test("on a slow phone, a double tap on a listed word lays no other", async () => {
  const page = await visit(browser, { size: [390, 844], isTouch: true, saved: { progress: butterfly } });
  await page.slowDown(6);
  await page.press(chip("YES-ter-year"), { times: 2, gap: 180 });
  const laid = await page.laid();
  await page.close();
  assert.equal(laid, "BUT ter fly YES ter year");
});

test("a double click lays a word once, but a later click and quick ones on Take back count", async () => {
  const page = await visit(browser, { saved: { progress: butterfly } });
  await page.press(chip("YES-ter-day"), { times: 2, gap: 120 });
  const laid = [await page.laid()];
  await page.press(chip("YES-ter-day"), { pause: 1000 });
  laid.push(await page.laid());
  await page.press("Take back", { times: 2, gap: 200 });
  laid.push(await page.laid());
  await page.close();
  assert.deepEqual(laid, ["BUT ter fly YES ter day", "BUT ter fly YES ter day YES ter day", "BUT ter fly"]);
});

for (const [gap, pixels, isDouble] of [[450, 0, true], [550, 0, false], [200, 20, true], [200, 28, false]]) {
  test(`two clicks on Mute, ${gap} ms and ${pixels} px apart, count ${isDouble ? "once" : "twice"}`, async () => {
    const page = await visit(browser, { saved: { settings: { is_muted: false } } });
    const { x, y } = await page.middleOf("Mute");
    await page.pressAt([{ x: x - pixels / 2, y }, { x: x + pixels / 2, y }], { gap });
    const isMuted = await page.run(() => the("Mute").ariaPressed === "true");
    await page.close();
    assert.equal(isMuted, isDouble);
  });
}

test("a double tap neither closes the dialog that it opens, nor goes through one that it closes", async () => {
  const page = await visit(browser, { size: [740, 800], isTouch: true, saved: { progress: butterfly } });
  const dialogs = () => page.run(() => all("dialog").length);
  const outside = await page.middleOf("Make your own");
  await page.pressAt([outside]);
  await page.pressLate(outside, 200);
  const counts = [await dialogs()];
  await page.pressAt([outside]);
  await page.pressLate(outside, 200);
  counts.push(await dialogs());
  await page.close();
  assert.deepEqual(counts, [1, 0]);
});

test("a third quick tap is dropped too, even on Take back", async () => {
  const saved = { progress: progress("kesh", { ocean: "VEG-e-TAR-i-an NONE-the-LESS" }) };
  const page = await visit(browser, { size: [360, 740], isTouch: true, saved });
  const point = { x: 162, y: 468 };
  await page.press("Dances");
  await page.pressAt([point]);
  for (const gap of [300, 300]) await page.pressLate(point, gap);
  const shown = [await page.run(({ x, y }) => document.elementFromPoint(x, y).textContent, point), await page.laid()];
  await page.close();
  assert.deepEqual(shown, ["Take back", "VEG e TAR i an NONE the LESS"]);
});

test("quick presses count on a beat, on neighboring gaps, and once on a switch's label", async () => {
  const page = await visit(browser, { size: [390, 844], isTouch: true });
  await page.press(".fitting");
  const shown = [await page.run(() => the(".fitting input").checked)];
  await page.press("Make your own");
  await page.press("Bar 1, beat 2: light", { times: 2, gap: 150 });
  shown.push(await page.run(() => the(".pad:nth-child(2)").ariaLabel));
  await page.press("Close");
  await page.press("My words");
  await page.type("new-word", "idea");
  await page.pressAt([await page.middleOf("#gap-2"), await page.middleOf("#gap-3")], { gap: 200 });
  shown.push(await page.run(() => all(".parts strong").map((it) => it.textContent).join("-")));
  await page.close();
  assert.deepEqual(shown, [true, "Bar 1, beat 2: heavy", "id-e-a"]);
});

test("a double click on Hint leaves the focus in the field, where Enter lays the word", async () => {
  const page = await visit(browser, {});
  await page.press("Hint", { times: 2, gap: 150 });
  assert.equal(await page.run(() => document.activeElement.id).finally(page.close), "word");
});
