.sheet {
  display: grid;
  grid-template-columns: 1fr 1fr;
  gap: 8px 0;
  margin: 0;
  padding: 0;
  list-style: none;
}

.bar {
  position: relative;
  display: grid;
  grid-template-columns: repeat(var(--pulses), minmax(0, 1fr));
  margin: 0;
  padding: 2px 4px 4px;
  border-left: 2px solid var(--ink);
}

.bar:nth-child(even) { border-right: 2px solid var(--ink) }
.bar:last-child { border-right: 6px double var(--ink) }

.step { grid-column: span var(--length) }

/* The mark stands over the pulse that the step lands on, and a line runs on for as long as it's held. */
.beat {
  position: relative;
  display: grid;
  place-items: center;
  width: calc(100% / var(--length));
  height: 28px;
  font-size: 20px;
}

.held .beat::after {
  content: "";
  position: absolute;
  left: calc(50% + 15px);
  width: calc(100% * (var(--length) - 1) - 6px);
  border-top: 2px dotted var(--rule);
}

.syllable {
  display: grid;
  place-items: center;
  height: 28px;
  margin: 0 2px;
  border-radius: 7px;
  background: var(--paper-shade);
  font-size: 15px;
  white-space: nowrap;
}
