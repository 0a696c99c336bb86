// Runs in the page, and records what it plays. The page's AudioContext becomes an offline one, which
// is the same engine with its output kept. Time moves only in `wait`, so a slow machine hears the
// same thing as a fast one.
globalThis.studio = (() => {
  const rate = 44100;
  const context = new OfflineAudioContext(1, 8 * rate, rate);
  const resume = context.resume.bind(context);
  const frame = () => new Promise(requestAnimationFrame);
  let rendering;

  context.outputLatency = 0;
  context.resume = async () => { studio.wasWoken = true; };
  globalThis.AudioContext = function () { return context; };
  performance.now = () => context.currentTime * 1000;

  function runOn() {
    if (rendering) resume();
    else rendering = context.startRendering();
  }

  const buttonNamed = (label) => [...document.querySelectorAll("button:enabled")]
    .find((button) => (button.ariaLabel ?? button.textContent) === label);

  return {
    context,
    wasWoken: false,
    sounding: () => document.querySelector(".sounding")?.textContent ?? "",

    // Returns the time of the click.
    async click(label) {
      for (let frames = 0; !buttonNamed(label); frames++) {
        if (frames === 600) throw new Error(`There's no button called ${label}.`);
        await frame();
      }
      buttonNamed(label).click();
      await frame();
      return context.currentTime;
    },

    async wait(seconds) {
      const paused = context.suspend(context.currentTime + seconds);
      runOn();
      await paused;

      // The page reads its clock in one frame, and has drawn by the next.
      await frame();
      await frame();
    },

    // Returns all eight seconds of samples.
    async finish() {
      runOn();
      return Array.from((await rendering).getChannelData(0));
    },
  };
})();
