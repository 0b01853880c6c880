.figures { grid-area: top; display: flex; flex-wrap: wrap; gap: 0.5rem 2.5rem; margin: 0; padding: 0.9rem 1.25rem; border-bottom: 1px solid var(--border) }
.figures dt { font-size: 0.8rem; color: var(--muted-foreground) }
.figures dd { margin: 0; font-size: 0.85rem; color: var(--muted-foreground) }
.figures strong { font-size: 1.75rem; line-height: 1.15; font-weight: 650; color: var(--foreground) }
.figures .headline strong { color: var(--primary-text) }
.ways-back { justify-content: space-between }

@media (width < 56rem) {
  .figures { display: grid; grid-template-columns: 1fr 1.25fr; gap: 0.5rem 1rem; padding-inline: 1rem }
  .figures strong { font-size: 1.35rem }

  /* This brings the chosen tank into view under the map. */
  .has-choice .figures, .has-choice :global(.legend) { display: none }
}
