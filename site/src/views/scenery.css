.scenery { display: block; width: 100% }

.land { fill: #252f4e }
.road { fill: #131a2e }
.median { stroke: #8a93b3; stroke-width: 1; opacity: 0.6 }
.lanes { stroke: #8a93b3; stroke-width: 0.7; stroke-dasharray: 6 7; opacity: 0.4 }
.zebra { stroke: #aab3d1; stroke-width: 6; stroke-dasharray: 2.2 2.6; opacity: 0.3 }
.box { fill: none; stroke: var(--shared); stroke-dasharray: 4 3; opacity: 0.4 }

.wall { fill: #171e36 }
.roof-0 { fill: #46406e }
.roof-1 { fill: #384770 }
.roof-2 { fill: #35506d }
.roof-3 { fill: #414b73 }
.slope { fill: #0b1020; opacity: 0.2 }
.vent { fill: #58648f }
.window { fill: #2b3658 }
.window.lit { fill: #f3d58c; opacity: 0.8 }
.festive .window { fill: #ffe08a; opacity: 1 }
.lawn { fill: #1b3a42 }
.tree { fill: #27585a; stroke: #17323a }
