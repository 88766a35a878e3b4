.dials { position: relative; user-select: none }
.dials.main { display: grid; min-height: calc(var(--dial) + max(26px, 30 * var(--unit))) }
.dials.crossing { width: calc(104 * var(--unit)) }

/* A name that's too long for its room wraps, and the row grows to hold it. */
.main .post {
  position: relative;
  grid-area: 1 / 1;
  width: var(--room);
  margin-left: calc(var(--along) - var(--room) / 2);
  padding-top: calc(7 * var(--unit));
}

.crossing .post { position: absolute; inset-inline: 0; top: calc(var(--along) - var(--dial) / 2) }

.dial { width: var(--dial); margin-inline: auto; border-radius: 50%; outline-offset: 2px }
.dial svg { display: block; width: 100%; overflow: visible }

.name {
  display: block;
  padding: 2px 1px;
  color: var(--faint);
  font-size: max(11px, 12.5 * var(--unit));
  line-height: 1.05;
  text-align: center;
  overflow-wrap: anywhere;
}

/* The next dial down leaves room for just two lines. */
.crossing .name { display: grid; align-content: center; height: calc(24 * var(--unit)); padding-block: 0; line-height: 0.95 }

/* The marks are at the dial's corners, which leaves the name all of its room. */
.mark { position: absolute; top: 0; right: calc(50% - var(--dial) / 2 - 1px); display: flex; border-radius: 50%; background: var(--chart) }
.lock { right: auto; left: calc(50% - var(--dial) / 2 - 1px) }
.main .mark { top: calc(7 * var(--unit) - 2px) }

.body { fill: #1f2a4a; stroke: #3b4a78; stroke-width: 2 }
.dial:not(.locked):is(:hover, .held) .body { fill: #2b3a66 }
/* A bolder font would be wider, and a name that wrapped would move the chart under the pointer. */
.chosen + .name { color: var(--ink); -webkit-text-stroke: 0.04em }
.chosen .body { stroke: #aebcec }
.shared .body { stroke: var(--shared); stroke-width: 4 }
.shared + .name { color: var(--shared) }

.ring circle { fill: none }
.grooves { stroke: #56689f; stroke-width: 4; stroke-dasharray: 0.25 0.75 }
.red { stroke: var(--red); stroke-width: 12 }
.green { stroke: var(--green); stroke-width: 6 }
.ring .knob { fill: white; stroke: #1f2a4a; stroke-width: 3 }

.locked .body { fill: #151b2e; stroke-dasharray: 4 5 }
.locked :is(.knob, .grooves) { display: none }

.hinted { fill: #ffffff30; stroke: white; stroke-width: 3; stroke-dasharray: 5 3.4 }
.lamp { fill: #6e2236 }
.lamp.go { fill: #116847 }
.hand { fill: white }

.reading {
  fill: var(--ink);
  font-size: 21px;
  font-weight: 700;
  text-anchor: middle;
  dominant-baseline: central;
}
