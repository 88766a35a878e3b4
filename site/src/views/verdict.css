/* It has room to spare, so that what is below it stays put as the words change. */
.verdict {
  display: flex;
  align-items: center;
  justify-content: space-between;
  gap: 12px;
  min-height: var(--verdict-height);
  padding: 6px 12px;
  border-radius: 10px;
  background: var(--chart);
  line-height: 1.3;
  transition: background 400ms;
}

.verdict button { flex: none }
.verdict p { margin: 0 }

@media (max-width: 999px) { .verdict { background: var(--panel) } }

.verdict.perfect { background: #14412f }
