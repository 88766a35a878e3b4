nav { display: flex; gap: 4px; margin-left: auto }

nav button {
  display: grid;
  place-content: center;
  justify-items: center;
  gap: 4px;
  width: 38px;
  height: 40px;
  padding: 0;
  border: 1px solid transparent;
  border-radius: 9px;
  background: var(--panel);
  color: var(--soft);
  font-weight: 600;
  line-height: 1;
}

nav button :global(svg) { width: 1em; height: 1em; scale: 1.25 }
nav button.crossed { color: var(--shared) }
nav button:hover { background: var(--line) }
nav button[aria-current="true"] { border-color: var(--green); background: #17382f; color: white }

.pips { display: flex; gap: 3px }
.pip { width: 5px; height: 5px; border-radius: 50%; background: #3d4a72 }
.pip.won { background: var(--gold) }

.total { display: flex; align-items: center; gap: 5px; margin: 0; font-weight: 600; white-space: nowrap }
.total :global(svg) { color: var(--gold); fill: var(--gold) }

@media (max-width: 999px) {
  nav { order: 1; flex-basis: 100%; gap: 3px; margin: 0 }
  nav button { flex: 1; width: auto; min-width: 0 }
  .total { margin-left: auto }
}
