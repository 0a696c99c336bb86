form { display: grid; grid-template-columns: minmax(0, 1fr); gap: 12px; max-width: none; outline: none }
fieldset { display: block; min-width: 0; margin: 0; padding: 0; border: 0 }
legend { margin-bottom: 6px; padding: 0 }
form p { margin: 0; overflow-wrap: anywhere }
form footer { margin: 0 }

.letters, .parts, .taught { display: flex; flex-wrap: wrap; gap: 6px }
.letters { gap: 6px 0; margin-right: -8px }

.letter {
  position: relative;
  display: grid;
  place-items: center;
  width: 30px;
  height: 44px;
  background: var(--paper-card);
  font-size: 22px;
}

/* A gap can be pressed from the middle of one letter to the middle of the next. */
.gap { position: absolute; z-index: 1; inset: 0 auto 0 50%; width: 100%; padding: 0; border-radius: 6px; background: none }
.gap::after { content: ""; position: absolute; inset: 8px auto 8px calc(50% - 1px); border-left: 2px dotted var(--rule) }
.gap:hover::after { border-color: var(--faint-ink) }
.gap[aria-pressed=true]::after { inset: 0 auto 0 calc(50% - 2px); border-left: 4px solid var(--ink) }

.part {
  display: grid;
  justify-items: center;
  gap: 2px;
  width: auto;
  min-width: 76px;
  max-width: 100%;
  padding: 8px 8px 4px;
  border-radius: 10px;
  background: var(--paper-card);
  color: var(--ink);
  box-shadow: 0 0 0 1px var(--rule);
  font-size: 18px;
  white-space: normal;
  overflow-wrap: anywhere;
}

.part[aria-pressed=true] { box-shadow: 0 0 0 2px var(--heel) }
.part.lit { background: var(--gold) }
.part small { color: var(--faint-ink); font-size: 12px }

h3 { margin: 12px 0 8px; padding-top: 12px; border-top: 1px solid var(--rule); font-size: 18px }
.taught { margin: 0; padding: 0; list-style: none }
#taught { outline: none }
.taught li { display: flex; align-items: center; max-width: 100%; margin: 0; padding-right: 8px; border-radius: 9px; background: var(--paper-shade) }
.taught button { flex: none; scroll-margin-bottom: 96px }

/* It stays in sight however far the list is scrolled. A toast would cover a phone's last words. */
.removal { position: sticky; bottom: 0; margin: 0; overflow-wrap: anywhere }
.removal:not(:empty) { margin-top: 10px; padding: 8px 12px; border-radius: 9px; background: var(--ink); color: var(--paper) }

/* A gap's own border or focus ring would run through the letters on each side. */
@media (forced-colors: active) {
  .gap { --ink: CanvasText; border: 0; outline: none }
  .gap::after { border-left-width: 1px }
  .gap:focus-visible::after { outline: 2px solid Highlight; outline-offset: 2px }
  .taught li, .removal:not(:empty) { border: 1px solid }
}
