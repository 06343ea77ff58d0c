/* The card follows the reader down the page, since a link anywhere can open it. */
.source-card {
  position: sticky;
  top: 0.75rem;
  z-index: 3;
  display: grid;
  flex: none;
  gap: 0.5rem;
  max-height: calc(100dvh - 1.5rem);
  padding: 0.75rem 1rem 0;
  overflow: auto;
  overflow-wrap: anywhere;
  border-color: var(--single);
  box-shadow: 0 6px 24px rgb(40 20 10 / 0.16);
  font-size: 0.85rem;
}

header { display: flex; justify-content: space-between; align-items: start; gap: 0.5rem }
p, li { margin: 0 }
strong { font-weight: 600 }
.kind { font-size: 0.7rem; letter-spacing: 0.06em; text-transform: uppercase; color: var(--primary-text) }
.descent { font-size: 0.8rem; color: var(--muted-foreground) }
.note { padding-inline-start: 0.7rem; border-inline-start: 2px solid var(--border); font: italic 1rem/1.3 var(--font-heading); white-space: pre-line }
ul { display: grid; margin: 0; padding: 0; list-style: none }
li { padding: 0.4rem 0; border-top: 1px solid var(--border) }
.badges { display: flex; flex-wrap: wrap; gap: 0.25rem }
footer { position: sticky; bottom: 0; display: flex; flex-wrap: wrap; gap: 0.35rem; padding: 0.25rem 0 0.75rem; background: var(--card) }
.end { margin-inline-start: auto }

@media (max-width: 64rem) {
  .source-card { position: fixed; inset: auto 0.5rem 0.5rem auto; width: min(26rem, 100vw - 1rem); max-height: 50dvh }
}
