.town-list { width: min(44rem, 100vw - 24px); border: 1px solid var(--line); background: var(--panel) }
header { display: flex; align-items: center; justify-content: space-between; gap: 12px }
h2 { margin: 0; outline: none }
p { color: var(--soft) }

.title { overflow-wrap: anywhere }
.choices { display: flex; gap: 6px }

.won-stars { display: inline-flex; gap: 2px; color: #56659a }
.won-stars .won :global(svg) { color: var(--gold); fill: var(--gold) }

label { margin-bottom: 12px }
textarea { max-height: 40dvh; word-break: break-all }
