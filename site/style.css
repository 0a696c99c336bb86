@import "stet/look";

@palette { color: #17694f; gray: warm }

:root {
  --font-heading: "Iowan Old Style", "Palatino Linotype", Palatino, Georgia, "Liberation Serif", serif;
  --font-size: 15px;
  --radius: 10px;
  --hall: #0b211d;
  --paper: #fbf4e2;
  --paper-shade: #f1e7cd;
  --paper-card: #fffdf6;
  --rule: #d9cba6;
  --ink: #26211a;
  --faint-ink: #6b614d;
  --gold: #e9b44c;
  --heel: #a63d1c;
  --toe: #17706b;
  --taught: #6d3580;
}

body {
  background: radial-gradient(120% 90% at 20% 0, #164238, var(--hall) 70%) fixed var(--hall);
}

h1, h2, h3 { font-family: var(--font-heading) }

dialog { width: min(720px, 100% - 24px); max-width: none; background: var(--paper); color: var(--ink) }
dialog > header { display: flex; align-items: center; justify-content: space-between }
dialog h2 { margin: 0; font-size: 26px }

.refusal { color: var(--heel); font-weight: 600 }

/* A step or a syllable is drawn the same way everywhere: a big disc if heavy, a small ring if light. */
.mark {
  display: inline-block;
  flex: none;
  box-sizing: border-box;
  width: 1em;
  height: 1em;
  border-radius: 50%;
  vertical-align: middle;
}

.mark[data-stress=heavy] { background: var(--heel) }
.mark[data-stress=light] { border: 0.2em solid var(--toe); transform: scale(0.62) }

/* A high-contrast theme drops shadows and backgrounds, unless they're in its own colors. It leaves
   what's chosen as it's styled, so that has to be in the theme's colors too. */
@media (forced-colors: active) {
  .mark { --heel: CanvasText }

  button:is([aria-pressed=true], [aria-current=true]):not(.gap) {
    --faint-ink: HighlightText;
    background: Highlight !important;
    color: HighlightText !important;

    .mark { --heel: HighlightText; --toe: HighlightText }
  }

  button.lit { outline: 3px solid CanvasText }
}

@media (prefers-reduced-motion: reduce) {
  * { animation: none !important; transition: none !important }
}
