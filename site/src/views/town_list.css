.town-list { width: min(44rem, 100vw - 24px) }
.towns :global(:is(th, td)) { --row-background: var(--panel); background: var(--panel) }
header { display: flex; align-items: center; justify-content: space-between; gap: 12px }
h2 { margin: 0; outline: none }
p { color: var(--soft) }

.title { overflow-wrap: anywhere }
.choices { display: flex; flex-wrap: wrap; gap: 6px }

.won-stars { display: inline-flex; gap: 2px; color: #56659a }
.won-stars .won :global(svg) { color: var(--gold); fill: var(--gold) }

@media (max-width: 640px) {
  .town-list { padding-inline: 14px }
  .towns .choices { margin-top: 6px }
}
