.tools { display: flex; flex-wrap: var(--tools-wrap); gap: 10px 8px }
.nudger { display: flex; flex: 1 1 200px; min-width: 0; align-items: center }
.nudger p { display: grid; flex: 1; min-width: 0; margin: 0; line-height: 1.25; text-align: center; white-space: nowrap }
.nudger strong { overflow: hidden; text-overflow: ellipsis }
.nudger small { color: var(--faint); font-variant-numeric: tabular-nums }
.actions { display: flex; flex: 1 0 auto; gap: 4px; justify-content: end }
button { touch-action: manipulation }
.hint { flex: 1 }

@media (max-width: 420px), (1000px <= width <= 1120px) {
  .hint :global(svg) { display: none }
}

@media (max-width: 420px) {
  .nudger small { font-size: 0.7rem }
  .tools button.icon { width: 36px; min-width: 0 }
}
