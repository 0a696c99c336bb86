.bars { display: grid; grid-template-columns: repeat(calc(2 * var(--pulses)), minmax(0, 1fr)); gap: 8px 3px }

.pad {
  display: grid;
  place-items: center;
  height: 44px;
  padding: 0;
  border-radius: 8px;
  background: var(--paper-shade);
  color: var(--faint-ink);
  font-size: 20px;
}

.pad:hover { background: #fff }
.pad.lit { background: var(--gold) }
.pad.opens-bar { border-radius: 0 8px 8px 0; box-shadow: -2px 0 var(--ink) }

@media (width < 640px) {
  .bars { grid-template-columns: repeat(var(--pulses), minmax(0, 1fr)) }
}

@media (forced-colors: active) {
  .pad.opens-bar { border-left: 4px solid }
}
