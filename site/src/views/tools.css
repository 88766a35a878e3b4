.tools { display: flex; flex-wrap: wrap; gap: 10px 12px }
.nudger { display: flex; flex: 1 1 190px; align-items: center; gap: 4px }
.nudger p { display: grid; flex: 1; margin: 0; line-height: 1.25; text-align: center; white-space: nowrap }
.nudger small { color: var(--faint); font-variant-numeric: tabular-nums }
.actions { display: flex; flex: 1 1 auto; gap: 6px; justify-content: end }
button { touch-action: manipulation }
.hint { flex: 1 }
