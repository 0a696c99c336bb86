ol { display: grid; gap: 12px; padding-left: 22px }
li { margin: 0 }

.examples { display: flex; flex-wrap: wrap; gap: 6px; margin-top: 6px }
.examples > :global(span) { border-radius: 9px; background: var(--paper-shade) }
