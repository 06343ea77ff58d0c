.trails { container-type: inline-size; font-size: 0.85rem }
h2 { padding: 0.85rem 1rem }

.trail {
  display: grid;
  grid-template-columns: 13.5rem minmax(0, 1fr);
  gap: 0.5rem 1rem;
  padding: 0.8rem 1rem;
  border-top: 1px solid var(--border);
  break-inside: avoid;
}

h3 { margin: 0; font: italic 600 1.05rem/1.3 var(--font-heading); letter-spacing: 0; overflow-wrap: anywhere }
.name { display: flex; align-items: center; gap: 0.2rem }
.tally { margin: 0; font-size: 0.8rem; color: var(--muted-foreground) }

.origins { display: grid; gap: 0.4rem; align-content: start }
ol { margin: 0; padding: 0; list-style: none }

/* The steps hang on a thread, which starts at a solid dot. */
li {
  position: relative;
  display: grid;
  grid-template-columns: minmax(0, 16rem) minmax(0, 1fr);
  align-items: baseline;
  gap: 0 0.75rem;
  margin: 0;
  padding: 0 0 0.35rem 1.2rem;
  line-height: 1.4rem;
}

li::before {
  content: "";
  position: absolute;
  top: 0.4rem;
  left: 0;
  z-index: 1;
  width: 0.6rem;
  height: 0.6rem;
  box-sizing: border-box;
  border: 1.5px solid var(--dot, var(--single));
  border-radius: 50%;
  background: var(--card);
}

li:not(:last-child)::after {
  content: "";
  position: absolute;
  inset: 0.7rem auto -0.7rem calc(0.3rem - 0.5px);
  border-left: 1px solid var(--doubted);
}

li.first::before { background: var(--dot, var(--single)) }
li.doubted, .rest { --dot: var(--doubted); color: var(--muted-foreground) }
.rest { display: block }
.where { display: flex; align-items: baseline; gap: 0.4rem }
.year { font-size: 0.75rem; font-variant-numeric: tabular-nums; color: var(--muted-foreground) }
.what { display: flex; flex-wrap: wrap; align-items: baseline; gap: 0.15rem 0.35rem }
.phrase { font: 0.98rem var(--font-heading); font-variant-numeric: lining-nums }

@container (max-width: 48rem) {
  .trail { grid-template-columns: minmax(0, 1fr) }
}

@container (max-width: 32rem) {
  li { grid-template-columns: minmax(0, 1fr) }
}
