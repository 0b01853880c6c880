.emblem { display: block; width: 6.5rem; margin-inline: auto; stroke: var(--working); stroke-width: 2 }
polygon { fill: var(--tile-complete) }
circle { fill: var(--working) }
.center { fill: var(--tile-restored); stroke-width: 3 }
