.street { position: relative; overflow: hidden; border-radius: 14px 14px 0 0 }
.traffic { position: absolute; inset: 0; width: 100%; height: 100%; will-change: transform }
.street button { position: absolute; top: 8px; left: 8px }

@media (max-width: 640px) {
  .street button { top: 4px; left: 4px; width: 34px; height: 32px; min-height: 0; padding: 0 }
  .street button span { display: none }
}

.signal { --lit: var(--red) }
.signal.go { --lit: var(--green) }
.glow { fill: var(--lit); opacity: 0.3; mask: radial-gradient(closest-side, black, transparent) }
.line { stroke: var(--lit); stroke-width: 2.5 }
.lamp { fill: var(--lit); stroke: var(--night); stroke-width: 1.5 }

.paint { fill: var(--straggler) }
.rider .paint { fill: var(--hue) }
.headlights { fill: #fff6d6; opacity: 0.13 }
.glass { stroke: #121a30; stroke-width: 1.9 }
.brakes { stroke: #b8394b; stroke-width: 1 }
.waiting .brakes { stroke: #ff4560; stroke-width: 2.6 }
