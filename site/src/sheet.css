.sheet {
  --row: 28px;
  display: grid;
  /* On a crowded paper this gives way first, and what's under it only once this is at its least. */
  flex-shrink: 1000;
  grid-template-columns: 1fr 1fr;
  gap: 8px 0;
  min-height: 66px;
  margin: -4px 0 -2px;
  padding: 4px 0 2px;
  overflow: hidden auto;
  list-style: none;
}

.bar {
  position: relative;
  display: grid;
  grid-template-columns: repeat(var(--pulses), minmax(0, 1fr));
  margin: 0;
  padding: 2px 4px 4px;
  border-left: 2px solid var(--ink);
  scroll-margin-top: 4px;
}

.bar:nth-child(even) { border-right: 2px solid var(--ink) }
.bar:last-child { border-right: 6px double var(--ink) }

.step { position: relative; grid-column: span var(--length); container-type: inline-size }

/* The mark stands over the pulse that the step lands on, and a line runs on for as long as it's held. */
.beat {
  position: relative;
  display: grid;
  place-items: center;
  width: calc(100% / var(--length));
  height: var(--row);
  font-size: calc(var(--row) * 0.7);
}

.held .beat::after {
  content: "";
  position: absolute;
  left: calc(50% + 0.75em);
  width: calc(100% * (var(--length) - 1) - 0.5em);
  border-top: 2px dotted var(--rule);
}

.syllable {
  display: grid;
  place-items: center;
  height: var(--row);
  margin: 0 2px;
  border-radius: 7px;
  background: var(--paper-shade);
  color: var(--faint-ink);
  /* A long syllable shrinks to fit its step. */
  font-size: min(var(--row) * 0.56, var(--room, 112cqw) / var(--letters, 2));
  white-space: nowrap;
}

/* Small letters are narrower than capitals. */
.step:has(:global([data-stress=light])) { --room: 150cqw }

.next .syllable { box-shadow: inset 0 0 0 2px var(--ink); color: var(--ink); font-weight: 700 }

.stuck .next .syllable { box-shadow: inset 0 0 0 2px var(--heel); color: var(--heel) }

/* A word's syllables run together into one tile. */
.step .laid, .step .matching, .step .clashing { margin: 0; border-radius: 0; box-shadow: none; font-weight: 600 }
.step .first { margin-left: 2px; border-top-left-radius: 12px; border-bottom-left-radius: 12px }
.step .last { margin-right: 2px; border-top-right-radius: 12px; border-bottom-right-radius: 12px }

.step .laid { background: #17594a; color: #fff; animation: land 0.25s ease-out }
.step .laid.odd { background: #2c4a73 }
.step .laid.taught { background: var(--taught) }
.step .matching { background: #cfe6d2; color: #124636 }
.step .clashing { background: #f6cbbd; color: #86260b; text-decoration: line-through }

/* This hangs on the lower edge of a taught word's first syllable. */
.whose {
  position: absolute;
  bottom: -3px;
  left: 3px;
  padding: 0 3px;
  border-radius: 5px;
  background: var(--paper);
  color: var(--taught);
  box-shadow: 0 0 0 1px var(--taught);
  font: 700 min(var(--row) * 0.3, 11px) / 1 var(--font-sans);
}

.beat :global(.mark) { transition: scale 0.2s, box-shadow 0.2s }
.sounding .beat :global(.mark) { scale: 1.3; box-shadow: 0 0 0 5px var(--gold); transition: none }
.step.sounding .laid { background: var(--gold); color: var(--ink) }

/* A note on the bar line shows that the band has joined in. */
.complete { background: linear-gradient(#e9b44c38, #e9b44c00) }
.complete::after { content: "♫"; position: absolute; top: 0; right: 3px; color: #8a5d00; font-size: 13px }

@keyframes land { from { transform: translateY(-6px) } }

/* A short routine has room to be written large. */
@media (width >= 1100px) and (height >= 720px) {
  .short { --row: 46px; margin-top: 6px; padding-top: 8px }
  .middling { --row: 38px }
}

@media (width < 700px) {
  .sheet { grid-template-columns: 1fr; gap: 4px; min-height: 124px }
  .bar { padding: 0 2px 2px; border-right: 2px solid var(--ink) }
  .beat { font-size: 18px }
  .complete::after { top: -3px; right: 1px; font-size: 11px }
}

/* With no fills, an empty place is a dashed box, and a word is one outline round its syllables. */
@media (forced-colors: active) {
  .syllable { border: 1px dashed }
  .next .syllable { border-width: 3px }
  .step .laid, .step .matching, .step .clashing { border-width: 2px 0 }
  .step .laid { border-style: solid }
  .step .first { border-left-width: 2px }
  .step .last { border-right-width: 2px }
  .sounding .beat :global(.mark) { outline: 2px solid Highlight; outline-offset: 1px }
  .step.sounding .laid { forced-color-adjust: none; background: Highlight; color: HighlightText }
}
