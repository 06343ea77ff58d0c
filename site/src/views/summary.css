.summary {
  display: grid;
  grid-template-columns: auto minmax(0, 1fr) auto;
  align-items: center;
  gap: 0.75rem 1.5rem;
}

h1 { margin: 0; font-size: 1.9rem; line-height: 1.15; overflow-wrap: anywhere }
h1 small { font: 400 0.9rem var(--font-sans); letter-spacing: 0; color: var(--muted-foreground) }
.headline { margin: 0.3rem 0; font: 1.25rem/1.3 var(--font-heading) }
.caveat { margin: 0; font-size: 0.8rem; color: var(--muted-foreground) }

.figures { display: flex; gap: 1.4rem; margin: 0 }
.figures > div { display: flex; flex-direction: column-reverse; justify-content: start }
dt { font-size: 0.75rem; color: var(--muted-foreground) }
dd { margin: 0; font: 2rem/1.1 var(--font-heading); font-variant-numeric: lining-nums; white-space: nowrap }
dd small { font: 0.75rem var(--font-sans); color: var(--muted-foreground) }
.main dd { font-weight: 700; color: var(--primary-text) }

.vase { width: 5rem }
.plaster { fill: var(--card) }
.edge, .handles { fill: none; stroke: var(--foreground); stroke-width: 1.5; stroke-linejoin: round }
.handles { stroke-width: 4; stroke-linecap: round }
rect { fill: none }
.band-corroborated { fill: var(--corroborated) }
.band-single { fill: var(--single) }
.band-disputed { fill: var(--disputed) }

@media (max-width: 70rem) {
  .summary { grid-template-columns: auto minmax(0, 1fr) }
  .figures { grid-column: 1 / -1 }
}

@media (max-width: 40rem) {
  .summary { gap: 0.75rem 1rem }
  .vase { width: 3.5rem; align-self: start }
  h1 { font-size: 1.45rem }
  h1 small { display: block }
  .headline { font-size: 1.1rem }
  .figures { flex-wrap: wrap; gap: 0.5rem; justify-content: space-between }
  .figures > div { flex: 1 1 min-content; max-width: max-content }
  dd { font-size: 1.5rem }
}
