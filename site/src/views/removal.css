/* The words scroll, so that the buttons stay in sight however many titles the question quotes. */
.removal[open] { display: flex; flex-direction: column; width: min(32rem, 100vw - 2rem) }
.words { min-height: 0; overflow-y: auto }
p { margin: 0.75rem 0 0 }
footer { display: flex; flex-wrap: wrap; justify-content: end; gap: 0.5rem }

@media (max-width: 30rem) {
  footer { flex-direction: column }
}
