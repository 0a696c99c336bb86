.controls { display: grid; grid-template-columns: minmax(0, 4fr) minmax(0, 2fr) auto auto; gap: 8px }
.controls > button { padding-inline: 8px; border-color: #fff3; background: #ffffff14; color: var(--paper); white-space: nowrap }
.controls > button:hover:enabled { background: #ffffff29 }

.controls > :nth-child(2) { grid-column: span 3 }
.controls > :nth-child(-n + 2) { min-height: 42px }

.controls > .go:enabled { border-color: var(--gold); background: var(--gold); color: #2a1d05; font-weight: 700 }
.controls > .go:hover:enabled { background: #f5c868 }

.segmented { grid-column: span 2; width: auto; background: #0005 }
.segmented button { flex: 1 }
.segmented button[aria-pressed=true] { background: #ffffff29 }

@media (width < 900px) {
  .controls { flex: 0 0 186px; grid-template-columns: 1fr 1fr; gap: 6px }
  .controls > :nth-child(-n + 2) { grid-column: span 2; min-height: 0 }
  .controls > button { width: auto; height: auto }
  .segmented button { height: 100%; padding-inline: 0 }
}
