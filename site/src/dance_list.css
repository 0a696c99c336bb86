ul {
  display: grid;
  grid-template-columns: repeat(auto-fill, minmax(min(280px, 100%), 1fr));
  gap: 8px;
  margin: 0;
  padding: 0;
  list-style: none;
}

li { margin: 0 }

li button {
  display: flex;
  align-items: center;
  gap: 10px;
  width: 100%;
  padding: 10px 14px;
  border-radius: 12px;
  background: var(--paper-card);
  box-shadow: 0 0 0 1px var(--rule);
  text-align: left;
}

li button:hover { background: #fff; box-shadow: 0 0 0 2px var(--faint-ink) }
li button[aria-current=true] { box-shadow: 0 0 0 2px var(--ink) }

.about { display: flex; flex: 1; flex-wrap: wrap; align-items: center; gap: 4px 8px }
.about strong { flex-basis: 100%; font: 700 18px var(--font-heading) }
.about small { min-width: 6em; color: var(--faint-ink) }
.opening { display: flex; gap: 1px; font-size: 9px }
