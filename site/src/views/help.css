.help { width: min(34rem, 100vw - 24px) }
.help h2 { outline: none }
dialog.help > * { margin-block: 0 14px }
dialog.help > :last-child { margin-bottom: 0 }
.help p { color: var(--soft) }

.legend { display: grid; gap: 10px; margin: 0; padding: 0; color: var(--faint); list-style: none }
.legend li { display: flex; align-items: center; gap: 12px; margin: 0; font-size: 0.82rem; line-height: 1.3 }
.legend svg { flex: none; width: 44px; height: 32px; border-radius: 6px; background: var(--chart) }
.legend strong { color: var(--ink) }

.green { stroke: var(--green); stroke-width: 3 }
.red { stroke: var(--red); stroke-width: 9 }
.rays { stroke: var(--onward); opacity: 0.6 }
.ribbon, .rider { fill: var(--onward) }
.straggler { fill: var(--straggler) }
