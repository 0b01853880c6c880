.visits { display: grid; grid-template-columns: repeat(auto-fill, minmax(min(21rem, 100%), 1fr)); gap: 1rem; padding: 0; list-style: none }
.visits:empty { display: none }
.visits li { display: flex; flex-direction: column; margin: 0 }
.visits li > :global(.actions) { margin-top: auto }
.outlook { align-items: start }
.about { display: grid; justify-items: start; gap: 0.2rem; overflow-wrap: anywhere }
.about h3 { margin: 0 }
