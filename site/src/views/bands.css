.beam { fill: none; stroke: var(--hue); stroke-width: 0.9; opacity: 0.34 }
:is(.west, .north) .beam { opacity: 0.46 }

.ribbon {
  fill: var(--hue);
  fill-opacity: 0.72;
  stroke: var(--hue);
  stroke-width: 1.25;
  mix-blend-mode: screen;
}

.tag { scale: var(--chart-text-scale) }
.tag rect { fill: var(--night); stroke: var(--hue); stroke-width: 1.25 }
.tag path { fill: none; stroke: var(--hue); stroke-width: 1.6; stroke-linecap: round }

.tag text {
  fill: var(--ink);
  font-size: 13px;
  font-weight: 700;
  text-anchor: middle;
  dominant-baseline: central;
}
