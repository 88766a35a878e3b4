.preview { display: grid; margin: 0; overflow: hidden; border-radius: 14px; background: var(--chart) }
.crossing { grid-template-columns: 5rem minmax(0, 1fr); max-width: 25rem }

figcaption { display: flex; flex-wrap: wrap; grid-column: 1 / -1; gap: 0 12px; margin: 0; padding: 8px 12px; font-size: 0.82rem }
figcaption strong { color: var(--ink) }
.opening { color: var(--hue) }

.names { position: relative; display: grid; color: var(--soft); font-size: 11px; line-height: 1.1; text-align: center; overflow-wrap: anywhere }
.main .names span { grid-area: 1 / 1; align-self: end; width: var(--room); margin-left: calc(var(--along) - var(--room) / 2); padding: 0 1px 4px }
.crossing .names span { position: absolute; inset-inline: 4px; top: var(--along); translate: 0 -50% }
.shared { color: var(--shared) }

@media (max-width: 999px) {
  .main { --chart-text-scale: 1.6 }
  .crossing { --chart-text-scale: 1.15 }
}
