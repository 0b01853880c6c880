.visits { display: grid; grid-template-columns: repeat(auto-fill, minmax(min(24rem, 100%), 1fr)); align-items: start; gap: 1rem; padding: 0; list-style: none }
.visits:empty { display: none }
.visits > li { display: flex; flex-direction: column; margin: 0 }
.visits :global(.stops .actions) { flex-basis: 100% }
.about { display: grid; justify-items: start; gap: 0.2rem; overflow-wrap: anywhere }
.about h3 { margin: 0 }
