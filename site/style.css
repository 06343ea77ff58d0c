@import "stet/look";

/* The colors are a Greek pot's: fired clay, black gloss and the plaster of a repair. */
@palette { color: #b4502a; gray: warm }

:root {
  --font-heading: "Iowan Old Style", "Palatino Linotype", Palatino, Charter, "Liberation Serif", serif;
  --radius: 6px;
  --paper: light-dark(#f6f0e5, #171311);
  --corroborated: light-dark(#35241d, #f6d9bd);
  --single: #c8693c;
  --disputed: light-dark(#7b3fa0, #b98ae0);
  --retold: #d9a21b;
  --doubted: light-dark(#a39d95, #7a746d);
}

html, body { background: var(--paper) }

/* What's scrolled into view mustn't end up under the timeline's strip. */
html { scroll-padding-top: 6rem }

h2 { margin: 0; font: 600 1.1rem/1.2 var(--font-heading); letter-spacing: 0 }
dialog h2 { font-size: 1.4rem }
dialog.confirm h2 + p { margin-top: 0.75rem }

/* These quote titles and names, which may have no space to wrap at. */
dialog, .floating-panel, .toast { overflow-wrap: anywhere }
.floating-panel :is([role="option"], [role="menuitemradio"]) { padding-block: 0.25rem; white-space: normal }
.floating-panel [role="menuitemradio"]::after { flex: none }
[role="tooltip"] { white-space: pre-line }

.page { max-width: 96rem; margin: 0 auto; padding: 0 1.5rem 3rem }
.page > main { display: grid; grid-template-columns: minmax(0, 1fr); gap: 1rem; padding: 0 }

.masthead {
  display: flex;
  align-items: center;
  gap: 0.25rem;
  min-height: 3.25rem;
  margin-bottom: 0.9rem;
  border-bottom: 1px solid var(--border);
}

.masthead .name small { margin-inline-start: 0.6rem; font: 0.8rem var(--font-sans); color: var(--muted-foreground) }
.masthead .name { margin-inline-end: auto; font: italic 600 1.15rem/1.1 var(--font-heading) }

.workspace { display: grid; grid-template-columns: minmax(0, 1fr) 21rem; grid-template-rows: auto 1fr; gap: 1rem; align-items: start }
.sheet { background: var(--card); border: 1px solid var(--border); border-radius: 10px }

.workspace:has(.blank) { display: block }
.blank { display: grid; justify-items: center; gap: 0.8rem; padding: 4rem 1.5rem; text-align: center }
.blank h2 { font-size: 1.4rem }
.blank p { max-width: 28rem; margin: 0; color: var(--muted-foreground) }

.margin { display: flex; flex-direction: column; gap: 1rem; grid-area: 1 / 2 / 3; align-self: stretch }

/* The chart. Each row ends in a track of the same width, so a year is at one place in all of them.
   It leaves room for the title of a source at any depth. */
.chart { container-type: inline-size; --track: min(60cqw, 100cqw - 21rem); --edge: 1rem }

.chart-row {
  display: grid;
  grid-template-columns: minmax(0, 1fr) var(--track);
  align-items: center;
  column-gap: 0.75rem;
}

.track { position: relative; align-self: stretch; min-height: 1.5rem }
.gridline { position: absolute; inset-block: 0; border-left: 1px solid var(--border); opacity: 0.7 }
.unesco { border-left: 1px dashed var(--muted-foreground) }
.bar { position: absolute; top: 50%; height: 0.9rem; min-width: 2px; translate: 0 -50% }
.run { animation: appear 350ms ease-out }

.overview {
  position: sticky;
  top: 0;
  z-index: 2;
  padding: 0.4rem var(--edge) 0.3rem;
  border-bottom: 1px solid var(--border);
  border-radius: 10px 10px 0 0;
  background: var(--card);
}

.tick { position: absolute; bottom: 0.1rem; translate: -50%; font-size: 0.75rem; color: var(--muted-foreground) }
.whole .track { min-height: 2.25rem }
.whole .bar { height: 1.75rem }
.whole strong { font: 600 1.1rem/1.2 var(--font-heading) }

.lanes { margin: 0; padding: 0.3rem var(--edge) 0; list-style: none }
.lane { margin: 0; font-size: 0.85rem }
.lane .owner { overflow: hidden; text-overflow: ellipsis; white-space: nowrap }

.legend {
  display: flex;
  flex-wrap: wrap;
  gap: 0.15rem 0.7rem;
  margin: 0;
  padding: 0.6rem var(--edge);
  list-style: none;
  font-size: 0.75rem;
  color: var(--muted-foreground);
}

.legend li { display: flex; align-items: center; gap: 0.25rem; margin: 0 }
.swatch { display: inline-block; flex: none; width: 1rem; height: 0.7rem }
.swatch.unesco { width: 0; height: 0.9rem }
.bar, .swatch { print-color-adjust: exact; forced-color-adjust: none }

/* Support is solid, and anything less has a pattern, so that color isn't the only sign. */
.is-corroborated { background: var(--corroborated) }
.is-single { background: var(--single) }
.is-disputed { background: repeating-linear-gradient(90deg, var(--disputed) 0 4px, var(--card) 0 5px) }

.is-retold {
  background: repeating-linear-gradient(135deg, var(--retold) 0 2px, color-mix(in srgb, var(--retold) 18%, var(--card)) 0 5px);
}

.is-doubted { background: radial-gradient(var(--doubted) 1.1px, var(--card) 1.4px) 0 0 / 4px 4px }
.is-unclaimed { border: 1px dashed var(--doubted) }

@keyframes appear { from { opacity: 0 } }

@media (prefers-reduced-motion: reduce) {
  .run { animation: none }
}

@media (max-width: 64rem) {
  .workspace { grid-template-columns: minmax(0, 1fr) }
  .margin { grid-area: auto }
  .masthead .name small { display: none }

  /* The open source covers the foot of the window, so leave room to scroll past it. */
  .page:has(.source-card) { padding-bottom: 52dvh }
}

/* On a phone, each row's words go above its track. */
@media (max-width: 40rem) {
  .page { padding-inline: 0.6rem }
  .masthead { flex-wrap: wrap; justify-content: space-between; gap: 0; padding-top: 0.6rem }
  .masthead .name { flex-basis: 100% }
  .whole { margin-top: -1.5rem }
  .whole strong { margin-bottom: 1.4rem }
  .axis { position: relative; top: 1.4rem }
  .chart { --track: calc(100cqw - 2 * var(--edge)); --edge: 0.75rem }
  .chart-row { grid-template-columns: minmax(0, 1fr) }
  .lane .track { min-height: 1.1rem }
}

@media print {
  .masthead button, .page :is(.doubt, .source-card, .sources-header button, .findings button.small, .trail button.icon) { display: none }
  .overview { position: static }
}
