.hall {
  display: flex;
  flex-direction: column;
  gap: 14px;
  box-sizing: border-box;
  max-width: 1440px;
  height: 100dvh;
  min-height: calc(600px + var(--notice, 0px));
  margin: 0 auto;
  padding: 14px 24px 22px;
  background: none;
  color: var(--paper);
}

/* This makes room to say that words are waiting. */
.hall:has(:global(.paper .waiting:not(:empty))) { --notice: 100px }

header { display: flex; align-items: center; gap: 8px }

header button { border-color: #fff3; background: #ffffff14; color: var(--paper) }
header button:hover { background: #ffffff29 }

h1 { margin: 0; font-size: 30px; font-weight: 400; white-space: nowrap }
h1 em { color: var(--gold); font-weight: 700 }

.tagline { flex: 1; margin: 6px 0 0 12px; color: #b9cfc4 }

main {
  display: grid;
  flex: 1;
  grid-template-columns: clamp(290px, 29%, 430px) minmax(0, 1fr);
  grid-template-rows: minmax(0, 1fr);
  gap: 20px;
  min-height: 0;
}

.wings { display: flex; flex-direction: column; gap: 12px }

.paper {
  display: flex;
  flex-direction: column;
  gap: 12px;
  padding: 16px 20px;
  border-radius: 16px;
  background: var(--paper);
  color: var(--ink);
  box-shadow: 0 12px 40px #0007;
}

.heading { display: flex; flex-wrap: wrap; align-items: baseline; gap: 0 12px }
.heading h2 { margin: 0; font-size: 26px }
.legend { display: flex; gap: 12px; margin: 0 10px 0 auto; color: var(--faint-ink); font-size: 13px }
.legend :global(.mark) { margin: -2px 4px 0 0 }
.tally { margin: 0; font-weight: 600 }
.tally.over { color: var(--heel) }
.facts { margin: 0; color: var(--faint-ink) }

@media (width < 1240px) {
  .tagline { display: none }
  h1 { flex: 1 }
}

@media (width < 980px) {
  header button { padding-inline: 10px }
  header button span { position: absolute; width: 1px; overflow: hidden; clip-path: inset(50%) }
}

/* On a small screen the stage sits above the paper, beside its buttons. */
@media (width < 900px) {
  .hall { gap: 8px; min-height: calc(800px + var(--notice, 0px)); padding: 8px }
  main { grid-template: clamp(168px, 22dvh, 280px) minmax(0, 1fr) / minmax(0, 1fr); gap: 8px }
  .wings { flex-direction: row; gap: 8px }
  .paper { gap: 8px; padding: 10px 12px }
}

@media (width < 700px) {
  header { gap: 4px }
  h1 { font-size: clamp(17px, 5vw, 26px); line-height: 1; white-space: normal }
  h1 em { white-space: nowrap }
  .heading { justify-content: space-between }
  .heading h2 { font-size: 19px }
  .facts, .legend { display: none }
  .tally { font-size: 13px }
}

/* The messages take more lines here. */
@media (width < 360px) {
  .hall { min-height: calc(830px + var(--notice, 0px)) }
}
