.limits { display: grid; grid-template-columns: minmax(0, 2fr) minmax(0, 3fr); gap: 1rem }
.faults { display: grid; grid-template-columns: repeat(2, minmax(0, 1fr)) }
.faults :global(.field-error) { grid-column: 1 / -1 }
