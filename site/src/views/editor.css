.editor { width: min(44rem, 100vw - 1rem); max-width: none }
form { display: grid; grid-template-columns: minmax(0, 1fr); gap: 0.8rem; max-width: none }
.fields { display: grid; grid-template-columns: repeat(3, minmax(0, 1fr)); gap: 0.7rem }
.fields :is(input, select) { width: 100% }
.span-2 { grid-column: span 2 }
fieldset { display: grid; grid-template-columns: minmax(0, 1fr); gap: 0.45rem; min-width: 0 }
legend { font: 600 1.05rem var(--font-heading) }
footer { display: flex; justify-content: end; gap: 0.5rem }

@media (max-width: 40rem) {
  .fields { grid-template-columns: repeat(2, minmax(0, 1fr)) }
}
