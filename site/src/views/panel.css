.panel {
  display: flex;
  flex-direction: column;
  justify-content: var(--panel-spread);
  gap: var(--panel-gap);
  padding: var(--panel-padding);
  border: 1px solid var(--line);
  border-radius: 14px;
  background: var(--panel);
}

.panel :is(h2, p, dl, dd) { margin: 0 }
.panel h2 { font-size: var(--title-size); line-height: 1.15; overflow-wrap: anywhere }

.eyebrow {
  color: var(--faint);
  font-size: 0.72rem;
  font-weight: 600;
  letter-spacing: 0.08em;
}

.brief { color: var(--soft); line-height: 1.4 }

.meters {
  display: grid;
  grid-template-columns: repeat(var(--meter-columns), minmax(0, 1fr));
  gap: calc(var(--panel-gap) * 0.7) 14px;
}

.meter { display: grid; grid-template-columns: 1fr auto; align-items: baseline; gap: 4px }
.meter dt { color: var(--hue); font-weight: 600; white-space: nowrap }
.meter dt :global(svg) { margin-right: 3px; vertical-align: -0.14em }
.width { font-weight: 700; font-variant-numeric: tabular-nums }
.blocked .width { color: #ff8898; font-weight: 500 }

.bar {
  position: relative;
  grid-column: 1 / -1;
  height: 9px;
  overflow: hidden;
  border-radius: 5px;
  background: var(--night);
}

.fill { display: block; height: 100%; background: var(--hue); transition: width 120ms }
.notch { position: absolute; inset-block: 0; width: 2px; translate: -1px; background: #ffffff80 }

header { display: flex; align-items: center; gap: 10px }
.share { flex: none; margin-right: auto }

.stars { display: flex; gap: 6px; margin: 0; padding: 0; list-style: none }
.stars li { display: grid; justify-items: center; margin: 0; color: var(--faint); font-size: 0.72rem; white-space: nowrap }
.stars :global(svg) { width: 26px; height: 26px; color: #56659a; stroke-width: 1.5 }
.stars .won :global(svg) { color: var(--gold) }
.stars .earned :global(svg) { color: var(--gold); fill: var(--gold); animation: pop 450ms ease-out }

@keyframes pop {
  35% { scale: 1.6; rotate: 18deg; filter: drop-shadow(0 0 6px var(--gold)) }
}

.controls { display: grid; grid-template-columns: minmax(0, 1fr); gap: var(--panel-gap) }

.perfect { border-color: var(--green); box-shadow: 0 0 28px -8px var(--green) }

.key { margin-top: auto; padding-top: 16px; border-top: 1px solid var(--line) }

/* The help has the legend too, so a low window can do without it. */
@media (max-height: 729px) { .key { display: none } }

/* In one column, the meters and the controls stay in sight while the boards scroll between them. */
@media (max-width: 999px) {
  .panel { display: contents; font-size: 0.82rem }
  .panel header { order: -3 }
  .panel .brief { order: -2; margin-top: 4px }

  /* Between the edge and the share button, a long title could take enough lines to hide the chart. */
  .panel h2.long { font-size: 1rem }

  /* Past the ten maps the brief is always the same, so it gives way to the chart. */
  .panel .brief.stock { order: 0; margin-top: 10px }

  .meters, .controls { z-index: 1; padding-block: 8px; background: var(--night) }
  .meters { order: -1 }
  .bar { background: var(--line) }
  .key { display: block; margin-top: 8px }
}

@media (max-width: 999px) and (min-height: 600px) {
  .meters { position: sticky; top: 0 }
  .controls { position: sticky; bottom: 0 }
}
