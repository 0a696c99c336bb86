// Uses the page as a player does, by a real mouse or touch screen.
import { setTimeout as sleep } from "node:timers/promises";

// What's saved for a player who is on this dance, with these words on each.
export function progress(current, dances) {
  const attempts = Object.entries(dances).map(([key, words]) => [key, { words: words.split(" ") }]);
  return { current, attempts: Object.fromEntries(attempts) };
}

// `saved` has what's in storage at first, and `media` the device's media features. The page's
// `press`, `pressAt` and `type` return how many ms it took to answer.
export async function visit(browser, options) {
  const { address = "/", size: [width, height] = [1280, 800], isTouch = false, scale = 1 } = options;
  const saved = { settings: { is_muted: true }, ...options.saved };
  const page = await browser.open(address, async (ask) => {
    await ask("Emulation.setDeviceMetricsOverride", { width, height, deviceScaleFactor: scale, mobile: isTouch });
    await ask("Emulation.setTouchEmulationEnabled", { enabled: isTouch });
    const features = Object.entries(options.media ?? {}).map(([name, value]) => ({ name, value }));
    await ask("Emulation.setEmulatedMedia", { features });
    for (const [key, value] of Object.entries(saved)) {
      const source = `localStorage.${key} ??= ${JSON.stringify(JSON.stringify(value))}`;
      await ask("Page.addScriptToEvaluateOnNewDocument", { source });
    }
  });

  // Code that runs in the page can use these. A target is a button's label, or else a selector.
  const openingTime = await page.run(async () => {
    globalThis.drawn = () => new Promise((done) => requestAnimationFrame(() => setTimeout(done)));
    globalThis.all = (selector) => [...document.querySelectorAll(selector)];
    globalThis.the = (target) => all("button").find((it) => (it.ariaLabel ?? it.textContent) === target)
      ?? document.querySelector(target);
    do await drawn(); while (!the(".sheet"));
    return Math.round(performance.now());
  });
  const drawn = (frames = 3) => page.run(async (frames) => { while (frames--) await drawn(); }, frames);
  await drawn();

  // Lets the page settle, and returns how many ms after `start` it had drawn its answer.
  async function answerTime(start) {
    await drawn(1);
    const time = Date.now() - start;
    await drawn(2);
    return time;
  }

  // Each press has its own time, as a device's does, however late the page gets it. That time never
  // goes back, and starts well after the last presses.
  let latest = 0;
  function send({ x, y }, time, clickCount) {
    return [true, false].map((isDown) => {
      const timestamp = (time - (isDown ? 30 : 0)) / 1000;
      return isTouch
        ? page.ask("Input.dispatchTouchEvent", { timestamp, type: isDown ? "touchStart" : "touchEnd", touchPoints: isDown ? [{ x, y }] : [] })
        : page.ask("Input.dispatchMouseEvent", { timestamp, type: isDown ? "mousePressed" : "mouseReleased", x, y, button: "left", clickCount });
    });
  }

  // Presses each point in turn, `gap` ms apart, whether or not the page has answered.
  async function pressAt(points, { gap = 0, pause = 700 } = {}) {
    await sleep(Math.max(latest + pause - Date.now(), 0));
    const start = Date.now();
    const answers = [];
    for (const [index, point] of points.entries()) {
      latest = start + index * gap;
      await sleep(Math.max(latest - Date.now(), 0));
      answers.push(...send(point, latest, index + 1));
    }
    await Promise.all(answers);
    return answerTime(start);
  }

  // Scrolls the target into sight, and returns its middle.
  async function middleOf(target) {
    const point = await page.run((target) => {
      the(target).scrollIntoView({ block: "nearest" });
      const box = the(target).getBoundingClientRect();
      return { x: box.x + box.width / 2, y: box.y + box.height / 2 };
    }, target);
    await drawn();
    return point;
  }

  return {
    ...page,
    openingTime,
    drawn,
    middleOf,
    pressAt,

    // A press that was made `gap` ms after the last one, and that a very slow device is only now
    // getting to.
    async pressLate(point, gap) {
      await sleep(600);
      latest += gap;
      await Promise.all(send(point, latest, 2));
      await drawn();
    },

    async press(target, { times = 1, ...timing } = {}) {
      return pressAt(Array(times).fill(await middleOf(target)), timing);
    },

    async type(id, text) {
      await page.run((id) => the(`#${id}`).focus(), id);
      const start = Date.now();
      await page.ask("Input.insertText", { text });
      return answerTime(start);
    },

    slowDown: (rate) => page.ask("Emulation.setCPUThrottlingRate", { rate }),
    laid: () => page.run(() => all(".laid").map((it) => it.textContent).join(" ")),
    stored: (key) => page.run((key) => JSON.parse(localStorage[key] ?? "null"), key),
  };
}

export const chip = (marked) => `[role=option] [aria-label='${marked}']`;

// A different pair of letters for each number, to make up long lists of words: aa, ab, and so on.
export const twoLetters = (number) => String.fromCharCode(97 + Math.floor(number / 26), 97 + (number % 26));
