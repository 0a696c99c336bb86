.picker { display: flex; flex: 1 1 250px; flex-direction: column; gap: 10px; min-height: 0 }

.tools { display: flex; flex-wrap: wrap; align-items: center; gap: 8px 18px }
.field { display: flex; flex: 1 1 150px; gap: 6px }
#word { flex: 1; width: 0; font-size: 17px }
.lengths, .fitting { display: flex; align-items: center; gap: 8px; font-size: 14px; font-weight: 400 }

.alphabet { display: flex; gap: 1px }

.alphabet button {
  flex: 1;
  padding: 4px 0;
  border-radius: 6px;
  color: var(--faint-ink);
  font-weight: 600;
  text-align: center;
}

.alphabet button:hover { background: var(--paper-shade) }
.alphabet button[aria-pressed=true] { background: var(--ink); color: var(--paper) }

.shelf {
  flex: 1;
  min-height: 0;
  padding: 10px;
  overflow-y: auto;
  border-radius: 12px;
  background: var(--paper-shade);
}

/* The widget makes its list a grid by an inline style, but these words wrap like text. */
.shelf :global([role=listbox]) {
  display: flex !important;
  flex-flow: row wrap;
  gap: 6px;
  max-height: none;
  margin: 0;
  padding: 0;
  overflow: visible;
}

.shelf :global([role=option]) {
  width: auto;
  max-width: 100%;
  padding: 0;
  border-radius: 9px;
  background: var(--paper-card);
  color: var(--ink);
  box-shadow: 0 1px 0 var(--rule);
  cursor: pointer;
}

.shelf :global([role=option]:hover),
.choosing .shelf :global([aria-selected=true]) { background: #fff; box-shadow: 0 0 0 2px var(--ink) }

.word { display: flex; flex-wrap: wrap; gap: 0 7px; padding: 7px 10px 3px }
.part { position: relative; display: grid; justify-items: center; gap: 1px; font-size: 15px }
.part + .part::before { content: "·"; position: absolute; bottom: 0; left: -7px; width: 7px; color: var(--faint-ink); text-align: center }
.part :global(.mark) { font-size: 11px }
.whose { align-self: center; padding: 0 5px; border-radius: 6px; background: var(--taught); color: #fff; font-size: 11px }

@media (width < 700px) {
  .picker { flex-basis: 290px; gap: 6px }
  .tools { justify-content: space-between; gap: 6px }
  .field { flex-basis: 100% }
  .lengths button { padding-inline: 6px }
  .lengths, .fitting { gap: 4px; font-size: 12.5px }
  .alphabet { overflow-x: auto }
  .alphabet button { flex: 0 0 10.2% }
  .shelf { padding: 6px }
}

@media (forced-colors: active) {
  .shelf :global([role=option]) { forced-color-adjust: auto; border: 1px solid CanvasText; background: Canvas; color: CanvasText }

  .shelf :global([role=option]:hover),
  .choosing .shelf :global([aria-selected=true]) { outline: 3px solid Highlight }
}
