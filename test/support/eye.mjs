// Reads a picture of the page, and sees only what has enough contrast.
export const scale = 2;

// This runs in the page, and keeps the picture there. Places are in the page's own pixels.
async function develop(png, scale) {
  const bitmap = await createImageBitmap(new Blob([Uint8Array.from(atob(png), (it) => it.charCodeAt(0))]));
  const pen = new OffscreenCanvas(bitmap.width, bitmap.height).getContext("2d");
  pen.drawImage(bitmap, 0, 0);
  const { data } = pen.getImageData(0, 0, bitmap.width, bitmap.height);

  function light(x, y) {
    const at = 4 * (Math.floor(y * scale) * bitmap.width + Math.floor(x * scale));
    return [0.2126, 0.7152, 0.0722].reduce((sum, share, i) => sum + share * (data[at + i] / 255) ** 2.2, 0.05);
  }

  function lights(left, top, right, bottom) {
    const found = [];
    for (let y = top; y < bottom; y += 1 / scale) {
      for (let x = left; x < right; x += 1 / scale) found.push(light(x, y));
    }
    return found;
  }

  const contrast = (a, b) => Math.max(a / b, b / a);
  const range = (found) => found.reduce((a, b) => Math.max(a, b)) / found.reduce((a, b) => Math.min(a, b));

  // Whether nothing covers this box of an element, and it hasn't been scrolled away.
  const shows = (element, box) => box.width > 1 && [box.top + 1, box.bottom - 1].every((y) => {
    const top = document.elementsFromPoint(box.x + box.width / 2, y).find((it) => !it.matches(".gap"));
    return element.contains(top);
  });
  const inSight = (selector) => all(selector)
    .map((element) => ({ element, box: element.getBoundingClientRect() }))
    .filter(({ element, box }) => shows(element, box));
  globalThis.eye = { earlier: globalThis.eye?.lights, light, lights, contrast, range, shows, inSight };
}

// The answers are about the latest picture that was taken of this page.
export async function look(page) {
  await page.drawn();
  await page.run(develop, (await page.ask("Page.captureScreenshot", { optimizeForSpeed: true })).data, scale);
  const asking = (question) => (selector) => page.run(question, selector);

  return {
    // X for each disc, x for each ring, and ? for a mark that can't be seen.
    marks: asking((selector) => eye.inSight(selector).map(({ box: { x, y, width, height } }) => {
      if (eye.contrast(eye.light(x + width / 2, y + height / 2), eye.light(x, y)) >= 3) return "X";
      return eye.range(eye.lights(x, y, x + width, y + height)) >= 3 ? "x" : "?";
    }).join("")),

    // = for lines above and below, with a bracket for each end that's closed.
    outlines: asking((selector) => eye.inSight(selector).map(({ box: { left, top, right, bottom } }) => {
      const has = (...edges) => eye.range(eye.lights(...edges)) >= 3;
      const isLined = has(left + 12, top, right - 12, top + 4) && has(left + 12, bottom - 4, right - 12, bottom);
      return (has(left, top + 12, left + 4, bottom - 12) ? "(" : "")
        + (isLined ? "=" : "?")
        + (has(right - 4, top + 12, right, bottom - 12) ? ")" : "");
    })),

    // How many pixels stand out from the ground, in the middle half of each element's width.
    inks: asking((selector) => all(selector).map((element) => {
      const { left, top, right, bottom, width } = element.getBoundingClientRect();
      const found = eye.lights(left + width / 4, top, right - width / 4, bottom);
      const ground = found.toSorted((a, b) => a - b)[found.length >> 1];
      return found.filter((light) => eye.contrast(light, ground) >= 3).length;
    })),

    // How many pixels in and around an element are clearly unlike those in the picture before.
    changes: asking((selector) => {
      const { left, top, right, bottom } = the(selector).getBoundingClientRect();
      const edges = [left - 4, top - 4, right + 4, bottom + 4];
      const before = eye.earlier(...edges);
      return eye.lights(...edges).filter((light, index) => eye.contrast(light, before[index]) >= 3).length;
    }),

    // The marks that are in sight, as they should be seen.
    meant: asking((selector) => eye.inSight(selector)
      .map(({ element }) => (element.dataset.stress === "heavy" ? "X" : "x")).join("")),

    // The texts that are too faint, apart from those on disabled buttons.
    unreadable: asking((selector) => {
      const texts = document.createTreeWalker(the(selector), NodeFilter.SHOW_TEXT);
      const found = [];
      while (texts.nextNode()) {
        const { data, parentElement } = texts.currentNode;
        const span = new Range();
        span.selectNode(texts.currentNode);
        const box = span.getClientRects()[0];
        if (!data.trim() || !box || parentElement.closest(":disabled") || !eye.shows(parentElement, box)) continue;
        if (eye.range(eye.lights(box.left, box.top, box.right, box.bottom)) < 4.5) found.push(data);
      }
      return found;
    }),
  };
}
