.scenery { display: block; width: 100% }

.land { fill: #252f4e }
.road { fill: #131a2e }
.median { stroke: #8a93b3; stroke-width: 1; opacity: 0.6 }
.lanes { stroke: #8a93b3; stroke-width: 0.7; stroke-dasharray: 6 7; opacity: 0.4 }
.zebra { stroke: #aab3d1; stroke-width: 6; stroke-dasharray: 2.2 2.6; opacity: 0.3 }
.box { fill: none; stroke: var(--shared); stroke-dasharray: 4 3; opacity: 0.4 }
