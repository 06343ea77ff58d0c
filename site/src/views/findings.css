.findings { font-size: 0.85rem }
section { padding: 0.75rem 1rem }
section + section { border-top: 1px solid var(--border) }
h2 { margin-bottom: 0.4rem }
ol, ul { display: grid; gap: 0.45rem; margin: 0; padding: 0; list-style: none }
li, p { margin: 0 }
p, small { line-height: 1.35; color: var(--muted-foreground) }
strong { font-weight: 600 }

.leads ol { counter-reset: lead }
.leads li { position: relative; padding-inline-start: 1.4rem }

.leads li::before {
  counter-increment: lead;
  content: counter(lead);
  position: absolute;
  inset-inline-start: 0;
  font: 700 1.15rem/1.1 var(--font-heading);
  color: var(--primary-text);
}

.more { margin-top: 0.4rem; font-size: 0.8rem }
.leads .more { margin-inline-start: 1.4rem }
.contradictions p:has(.owner) { margin-top: 0.2rem }
.lookalikes li > button { margin-top: 0.4rem }
.contradictions li, .gaps li { display: flex; align-items: baseline; gap: 0.45rem }
.owner { color: var(--foreground); overflow-wrap: anywhere }
.gaps ul { gap: 0.2rem }
.gaps strong, .gaps small { white-space: nowrap; font-variant-numeric: tabular-nums }
.gaps p { flex: 1 }
