.chart {
  display: block;
  width: 100%;
  background: var(--chart);
  user-select: none;
}

.chart-box { position: relative }

.column { position: absolute; --thickness: max(32px, 52 * var(--unit)) }
.column.main { inset-block: 0; left: var(--along); width: var(--thickness); translate: -50% }
.column.crossing { inset-inline: 0; top: var(--along); height: var(--thickness); translate: 0 -50% }

.tick { stroke: #ffffff0d }
.cycle-end { stroke: #ffffff45; stroke-dasharray: 3 5 }

.time {
  fill: var(--faint);
  font-size: calc(12px * var(--chart-text-scale));
  dominant-baseline: central;
  paint-order: stroke;
  stroke: var(--chart);
  stroke-width: 3px;
  stroke-linejoin: round;
  pointer-events: none;
}

.crossing .time { text-anchor: middle; dominant-baseline: hanging }

.green { fill: var(--green); stroke: var(--chart); stroke-width: 2; paint-order: stroke }
.red { fill: var(--red) }
.hinted { fill: #ffffff1c; stroke: white; stroke-width: 1.5; stroke-dasharray: 5 3 }

.present { position: absolute; inset: 0; width: 100%; height: 100%; will-change: transform }
.now { stroke: #ffffff55 }

/* A dot has its ribbon's color, so it's the dark rim that makes it stand out. */
.dot { fill: var(--hue); stroke: var(--night); stroke-width: 3 }
