.dials { position: relative; user-select: none }
.dials.main { height: calc(var(--dial) + max(26px, 30 * var(--unit))) }
.dials.crossing { width: calc(104 * var(--unit)) }

.post { position: absolute; width: var(--dial); translate: -50% -50% }
.main .post { left: var(--along); top: calc(var(--dial) / 2 + 7 * var(--unit)) }
.crossing .post { left: 50%; top: var(--along) }

.dial { border-radius: 50%; outline-offset: 2px }
.dial svg { display: block; width: 100%; overflow: visible }

.name {
  position: absolute;
  top: 100%;
  left: 50%;
  translate: -50% 0;
  display: flex;
  align-items: center;
  gap: 3px;
  color: var(--faint);
  font-size: max(11px, 12.5 * var(--unit));
  line-height: 1.4;
  white-space: nowrap;
}

.body { fill: #1f2a4a; stroke: #3b4a78; stroke-width: 2 }
.dial:not(.locked):is(:hover, .held) .body { fill: #2b3a66 }
.chosen + .name { color: var(--ink); font-weight: 700 }
.chosen .body { stroke: #aebcec }
.shared .body { stroke: var(--shared); stroke-width: 4 }
.shared + .name { color: var(--shared) }

.ring circle { fill: none }
.grooves { stroke: #56689f; stroke-width: 4; stroke-dasharray: 0.25 0.75 }
.red { stroke: var(--red); stroke-width: 12 }
.green { stroke: var(--green); stroke-width: 6 }
.ring .knob { fill: white; stroke: #1f2a4a; stroke-width: 3 }

.locked .body { fill: #151b2e; stroke-dasharray: 4 5 }
.locked :is(.knob, .grooves) { display: none }

.hinted { fill: #ffffff30; stroke: white; stroke-width: 3; stroke-dasharray: 5 3.4 }
.lamp { fill: #6e2236 }
.lamp.go { fill: #116847 }
.hand { fill: white }

.reading {
  fill: var(--ink);
  font-size: 21px;
  font-weight: 700;
  text-anchor: middle;
  dominant-baseline: central;
}
