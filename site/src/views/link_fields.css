.nested { grid-column: span 2 }
.nested select { width: 100% }
.others { display: grid; grid-column: 1 / -1; grid-template-columns: minmax(0, 1fr); gap: 0.35rem }
