.editor {
  display: grid;
  grid-template-columns: 440px minmax(0, 1fr);
  gap: 12px 28px;
  width: min(100vw - 48px, 1080px);
  max-width: none;
  margin: 0 auto;
  padding-top: 16px;
}

h1 { grid-column: 1 / -1; margin: 0; font-size: 1.5rem; outline: none }
h2 { margin: 0; font-size: 1.05rem }

.fields, section { display: grid; grid-template-columns: minmax(0, 1fr); align-content: start; gap: 8px }
section { padding-top: 12px; border-top: 1px solid var(--line) }
section > button { justify-self: start }
header { display: flex; align-items: center; justify-content: space-between; gap: 8px }
.pair { display: grid; grid-template-columns: minmax(0, 1fr) 6rem; gap: 8px }
.note { margin: 0; color: var(--faint); font-size: 0.82rem }

.charts { position: sticky; top: 12px; display: grid; grid-template-columns: minmax(0, 1fr); align-self: start; gap: 12px }

.junction {
  display: grid;
  grid-template-columns: minmax(0, 2fr) repeat(3, minmax(0, 1fr)) 30px 36px;
  align-items: center;
  gap: 4px;
}

.titles { align-items: end; color: var(--faint); font-size: 0.72rem; line-height: 1.15 }
.junction button { width: 36px; min-width: 0 }
[type="checkbox"] { justify-self: center }
input:not([type="checkbox"]), select { width: 100%; min-width: 0; padding-inline: 8px }
[aria-invalid="true"] { border-color: var(--red); box-shadow: 0 0 0 1px var(--red) }

/* What's wrong stays in sight, so whatever takes the focus has to scroll clear of it. */
.editor > footer {
  position: sticky;
  bottom: 0;
  z-index: 1;
  display: flex;
  flex-wrap: nowrap;
  grid-column: 1 / -1;
  align-items: center;
  gap: 8px;
  margin: 0;
  padding-block: 10px;
  border-top: 1px solid var(--line);
  background: var(--night);
}

.fields :is(input, select, button) { scroll-margin-block: 2rem 8.5rem }
footer button { flex: none }
.ruling { flex: 1; max-height: min(6.5rem, 25dvh); overflow-y: auto; font-weight: 600; overflow-wrap: anywhere }
.ruling p { margin: 2px 0; line-height: 1.3 }
.refused { color: #ff8898; font-weight: 500 }

@media (max-width: 999px) {
  .editor { grid-template-columns: minmax(0, 1fr); width: min(100vw - 20px, 620px) }
  .charts { position: static }
  .ruling { font-size: 0.82rem }
}
