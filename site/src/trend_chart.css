.trend { display: flex; gap: 2px; height: 11rem; margin-bottom: 0; padding: 1.25rem 0 0; list-style: none; border-bottom: 1px solid var(--border) }
.trend li { display: flex; flex: 1; flex-direction: column; align-items: center; justify-content: end; min-width: 0; margin: 0 }
.bar { flex: none; width: 100%; border-radius: 3px 3px 0 0; background: var(--tile-complete) }
.trend li:is(:hover, :last-child) .bar { background: var(--primary) }
.value { flex: none; font-size: 0.75rem; color: var(--muted-foreground) }
.axis { margin-top: 0.25rem; font-size: 0.8rem; color: var(--muted-foreground) }

/* A phone only has room for the first and last figures. */
@media (width < 56rem) {
  .trend li:not(:first-child, :last-child) .value { display: none }
  .trend li:first-child .value { align-self: start }
  .trend li:last-child .value { align-self: end }
}
