// Picks out the taps and the melody in a recording.
const rate = 44100;

const between = (samples, from, to) => samples.slice(Math.round(from * rate), Math.round(to * rate));

export function loudest(samples, from = 0, to = Infinity) {
  return between(samples, from, to).reduce((most, height) => Math.max(most, Math.abs(height)), 0);
}

// How strongly the samples sound at one frequency.
function strength(samples, frequency) {
  let across = 0;
  let up = 0;
  samples.forEach((height, index) => {
    across += height * Math.cos((2 * Math.PI * frequency * index) / rate);
    up += height * Math.sin((2 * Math.PI * frequency * index) / rate);
  });
  return (2 * Math.hypot(across, up)) / samples.length;
}

// Each tap's time, with "X" for a heel and "x" for a toe. A tap begins with a click that's far
// brighter than any instrument, and a fourth difference lets through little else. By that measure
// the dullest click is about 0.5, and the band stays under 0.1.
export function taps(samples) {
  const found = [];
  for (let index = 4; index < samples.length; index++) {
    const click = [1, -4, 6, -4, 1].reduce((sum, by, back) => sum + by * samples[index - back], 0);
    if (Math.abs(click) < 0.2) continue;
    const at = index / rate;
    const ringing = between(samples, at, at + 0.02);
    found.push({ at, sign: strength(ringing, 910) > strength(ringing, 1870) ? "X" : "x" });
    index += rate / 50;
  }
  return found;
}

// The MIDI number of the strongest pitch in the fiddle's range.
export function pitch(samples, from, to) {
  const part = between(samples, from, to);
  const pitches = Array.from({ length: 22 }, (_, index) => 62 + index);
  const strengths = pitches.map((midi) => strength(part, 440 * 2 ** ((midi - 69) / 12)));
  return pitches[strengths.indexOf(Math.max(...strengths))];
}
