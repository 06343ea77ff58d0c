.claim {
  display: grid;
  grid-template-columns: minmax(0, 1fr) 4.4rem 4.4rem auto 9rem auto;
  align-items: end;
  gap: 0.15rem 0.4rem;
}

.field { display: grid; line-height: 1.25; grid-template-columns: minmax(0, 1fr); gap: 0.1rem; margin: 0 }
.field > span { font-size: 0.72rem; line-height: 1rem; font-weight: 400; color: var(--muted-foreground) }
.field :global(:is(input:not([type="checkbox"]), select)) { width: 100%; min-width: 0 }
.circa { align-self: stretch; grid-template-rows: auto 1fr; place-items: center }
.lineage { grid-column: 1 / -1; min-height: 1rem; font-size: 0.75rem; line-height: 1rem; color: var(--muted-foreground) }
.problem { margin: 0; font-size: 0.85rem; color: var(--destructive-text, var(--destructive)) }

@media (max-width: 40rem) {
  .claim { grid-template-columns: 4rem 4rem auto minmax(0, 1fr) }
  .owner { grid-column: 1 / -1; margin-inline-end: 2.75rem; grid-row: 1 }
  .remove { grid-area: 1 / 4; justify-self: end }
}
