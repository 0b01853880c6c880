.repairs { margin: 0 -0.5rem; padding: 0; list-style: none }
.repairs li { margin: 0 }
.repairs a { display: flex; align-items: start; gap: 0.85rem; padding: 0.55rem 0.5rem; border-radius: var(--radius); color: inherit; text-decoration: none }
.repairs a:hover { background: var(--accent) }
.about { display: flex; flex-wrap: wrap; gap: 0.1rem 0.35rem; min-width: 0 }
.about strong, .about small { flex-basis: 100% }
.about small { color: var(--muted-foreground) }
