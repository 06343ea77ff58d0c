.sources-header {
  display: flex;
  flex-wrap: wrap;
  align-items: center;
  gap: 0.25rem 1rem;
  padding: 0.7rem var(--edge) 0.4rem;
  border-top: 1px solid var(--border);
}

.sources-header p { flex: 1 1 16rem; margin: 0; font-size: 0.8rem; color: var(--muted-foreground) }
.sources-header p :global(svg) { display: inline; vertical-align: -0.2em }

/* A row's track is pinned to its end, so that it lines up with the timeline at any depth. */
.sources { margin: 0; padding: 0; border: 0 }

.sources :global(.tree-row) {
  position: relative;
  height: 2.1rem;
  padding-inline: 0.3rem calc(var(--track) + var(--edge) + 0.4rem);
  border-radius: 0;
}

.sources :global(.tree-row[aria-selected="true"]) { background: color-mix(in srgb, var(--single) 13%, var(--card)) }
.sources :global(.tree-row):has(.marked), .mark { background: color-mix(in srgb, var(--single) 7%, var(--card)); box-shadow: inset 3px 0 var(--single) }
/* A long chain of copies stops indenting before it crowds out the titles. */
.sources :global(.tree-arrow) { padding-inline-start: calc(min(var(--depth), 5) * 1rem) }
.sources :global(.tree-text) { flex: 1; min-width: 0 }
.sources :global(.tree-buttons) { display: none }
.source { flex: 1; min-width: 0 }
.source :global(.track) { position: absolute; inset-block: 0; right: var(--edge); width: var(--track) }

.about { display: flex; align-items: center; gap: 0.45rem; font-size: 0.85rem }
.year { font-size: 0.75rem; font-variant-numeric: tabular-nums; color: var(--muted-foreground) }
.words { display: grid; flex: 1; grid-template-columns: minmax(0, 1fr); line-height: 1.25 }
.title, .also { overflow: hidden; text-overflow: ellipsis; white-space: nowrap }
.also, .under { font-size: 0.68rem; line-height: 1.15; color: var(--primary-text) }
.under { color: var(--muted-foreground) }

/* The deepest rows have the least room, and two titles to show, so they grow to fit. */
.sources :global(.tree-row):has(.deep) { height: auto }
.deep .words { padding-block: 0.25rem }
.deep :is(.title, .under) { white-space: normal; overflow-wrap: anywhere }
.original .title { font-weight: 600 }
.doubted .title { text-decoration: line-through; color: var(--muted-foreground) }
.doubt { flex: none; border-radius: 50% }
.doubt[aria-pressed="true"] { background: var(--foreground); color: var(--card) }

.telling { border: 1px solid var(--single); border-radius: 2px }
.telling.first:not(.is-doubted) { background: var(--single); box-shadow: 0 0 0 1px var(--card) }
.telling.is-doubted { border-color: var(--doubted) }
.bar.telling, .bar.stretch { top: auto; bottom: 0.3rem; height: 0.7rem; translate: none }

/* The owner's name goes over a bar that has room for some of it. */
.bar-name { position: absolute; inset: auto 0.3rem 100% 0; container-type: inline-size }

.bar-name::after {
  content: attr(data-owner) / "";
  display: block;
  overflow: hidden;
  font-size: 0.66rem;
  line-height: 0.95rem;
  color: var(--muted-foreground);
  text-overflow: ellipsis;
  white-space: nowrap;
}

@container (max-width: 1.9rem) {
  .bar-name::after { content: none }
}

@media (max-width: 40rem) {
  .sources-header { justify-content: space-between }
  .sources-header p { order: 1 }
  .sources :global(.tree-row) { height: 3.9rem; padding-inline-end: var(--edge); padding-bottom: 1.95rem }
  .source :global(.track) { top: auto; height: 1.8rem }
}
