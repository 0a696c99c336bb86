#!/usr/bin/env node
// Records what the built page sends to the loudspeaker, and checks what's heard and when.
import assert from "node:assert/strict";
import { readFile } from "node:fs/promises";
import { after, test } from "node:test";
import { openBrowser } from "./support/chromium.mjs";
import { loudest, pitch, taps } from "./support/ear.mjs";

const preload = await readFile(new URL("support/studio.js", import.meta.url), "utf8");
const browser = await openBrowser(process.env.SITE, preload);
after(() => browser.close());

const kesh = "/?dance=kesh&words=BUT-ter-fly.YES-ter-day.YO-del-er.RAIN";
const keshSteps = "XxxXxxXxxX--";

// The tune's last two bars are "edd gdd" and "BAF G3", with F sharp.
const keshMelody = [76, 74, 74, 79, 74, 74, 71, 69, 66, 67, 67, 67];
const steadyPulse = 1 / 4.6;

// The page waits 150 ms before its first pulse, and the browser's limiter adds 6.
const lead = 0.156;

// The taps that this notation asks for, after a click at this time.
function written(notation, clicked, pulse = steadyPulse) {
  return [...notation]
    .map((sign, index) => ({ at: clicked + lead + index * pulse, sign }))
    .filter((tap) => tap.sign !== "-");
}

function expectTaps(samples, expected) {
  const heard = taps(samples);
  const signs = (list) => list.map((tap) => tap.sign).join("");
  assert.equal(signs(heard), signs(expected));
  expected.forEach(({ at }, index) => {
    assert.ok(Math.abs(heard[index].at - at) < 0.001, `a tap is at ${heard[index].at}, not ${at}`);
  });
}

test("a finished dance is heard twice through, each tap and note on its pulse", async () => {
  const { clicked, samples } = await browser.run(kesh, async () => {
    await studio.wait(0.5);
    return { clicked: await studio.click("Watch it"), samples: await studio.finish() };
  });
  expectTaps(samples, written(keshSteps.repeat(2), clicked));
  const starts = Array.from({ length: 24 }, (_, pulse) => clicked + lead + pulse * steadyPulse);
  const melody = starts.map((start) => pitch(samples, start + 0.08, start + steadyPulse));
  assert.deepEqual(melody, [...keshMelody, ...keshMelody]);
  assert.ok(loudest(samples) < 1, "it clips");
  assert.ok(loudest(samples, 7.5) < 0.001, "it goes on after the end");
});

test("the steps alone are heard at the pace that's chosen", async () => {
  const samples = await browser.run("/", async () => {
    await studio.click("Slow");
    await studio.click("Hear the steps");
    return studio.finish();
  });
  expectTaps(samples, written(keshSteps, 0, 1 / 3.22));
});

for (const button of ["Stop", "Mute"]) {
  test(`after ${button}, only the hall's echo is heard`, async () => {
    const samples = await browser.run(kesh, async (label) => {
      await studio.click("Watch it");
      await studio.wait(0.9);
      await studio.click(label);
      return studio.finish();
    }, button);
    expectTaps(samples, written("XxxX", 0));
    assert.ok(loudest(samples, 2.2) < 0.001);
  });
}

test("a new performance takes the place of the one that's playing", async () => {
  const { clicked, samples } = await browser.run(kesh, async () => {
    await studio.click("Watch it");
    await studio.wait(0.9);
    return { clicked: await studio.click("Hear the steps"), samples: await studio.finish() };
  });
  expectTaps(samples, [...written("XxxX", 0), ...written(keshSteps, clicked)]);
});

test("a muted page makes no sound at all", async () => {
  const samples = await browser.run(kesh, async () => {
    await studio.click("Mute");
    await studio.click("Watch it");
    return studio.finish();
  });
  assert.equal(loudest(samples), 0);
});

test("sound that the browser has suspended is woken", async () => {
  assert.ok(await browser.run("/", async () => {
    await studio.click("Hear the steps");
    return studio.wasWoken;
  }));
});

for (const lag of [0, 0.3]) {
  test(`the first syllable lights as it's heard, on a speaker that lags by ${lag} s`, async () => {
    const lit = await browser.run(kesh, async (seconds) => {
      studio.context.outputLatency = seconds;
      await studio.click("Watch it");
      await studio.wait(0.14 + seconds);
      const before = studio.sounding();
      await studio.wait(0.02);
      return [before, studio.sounding()];
    }, lag);
    assert.deepEqual(lit, ["", "BUT"]);
  });
}
