/* It has room to spare, so that what is below it stays put as the words change. */
.verdict {
  display: flex;
  align-items: center;
  justify-content: space-between;
  gap: 12px;
  min-height: var(--verdict-height);
  padding: 6px 12px;
  border-radius: 10px;
  background: var(--chart);
  line-height: 1.3;
  transition: background 400ms;
}

.verdict button { flex: none }
.verdict p { margin: 0 }

/* One button is above the other, to leave the sentence room. Next map's place is kept for it, so
   that nothing moves when the first star is won. */
.two-way { display: grid; grid-template: 1fr 1fr / 1fr auto; row-gap: 4px }
.two-way p { grid-row: span 2 }

@media (max-width: 999px) { .verdict { background: var(--panel) } }

.verdict.perfect { background: #14412f }
