.finale {
  --size: clamp(64px, 12vw, 150px);
  display: flex;
  flex: 1 1 250px;
  align-items: safe center;
  justify-content: center;
  gap: clamp(14px, 3vw, 40px);
  padding: 14px clamp(12px, 3vw, 32px);
  overflow-y: auto;
  border-radius: 12px;
  background: radial-gradient(circle at 25% 45%, #fff8dd, var(--paper-shade) 65%);
}

.finale > :global(svg) { animation: award 0.6s cubic-bezier(0.3, 1.6, 0.5, 1) }

@keyframes award { from { transform: scale(0.2) rotate(-40deg); opacity: 0 } }

.words { display: grid; overflow-wrap: anywhere; gap: 10px; max-width: 560px }
h3 { margin: 0; outline: none; font-size: 30px; line-height: 1.1 }

.verse { margin: 0; font: italic 19px/1.35 var(--font-heading); text-transform: capitalize }
.note { margin: 0; color: var(--taught) }

ul { display: grid; gap: 3px; margin: 0; padding: 0; list-style: none }
li { display: flex; gap: 8px; margin: 0; color: #14573f }
li.missed { color: var(--heel) }

@media (width < 700px) {
  h3 { font-size: 24px }
  .finale { flex-basis: 290px }
  .verse { order: 1; font-size: 16px }
}
