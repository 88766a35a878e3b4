.handle { touch-action: none }
.round { cursor: grab }
.round.held { cursor: grabbing }
.sliding.along-main { cursor: ns-resize }
.sliding.along-crossing { cursor: ew-resize }
.handle.locked { cursor: not-allowed; touch-action: auto }

.sliding.chosen { background: #ffffff08 }
.sliding:not(.locked):is(:hover, .held) { background: #ffffff12 }
