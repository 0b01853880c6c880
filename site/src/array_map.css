.array { display: block; width: 100%; height: 100%; overflow: visible }

.tile, .swatch { fill: var(--tile-lost); stroke: var(--tile-lost-edge); stroke-width: 1.5; transition: fill 0.2s }
.complete { fill: var(--tile-complete); stroke: none }
.restored { fill: var(--tile-restored); stroke: var(--gain); stroke-width: 2 }
.neighbors { fill: none; stroke: var(--foreground); stroke-width: 2; stroke-dasharray: 5 5; opacity: 0.6; pointer-events: none }

.tank, .free { cursor: pointer; outline: none }
.target { fill: transparent; stroke-width: 3 }
:is(.tank, .free):is(:hover, :focus-visible) .target { stroke: var(--muted-foreground) }
:is(.tank, .free).chosen .target { stroke: var(--foreground) }

.tank-number { display: none; font-size: 9px; text-anchor: middle; fill: var(--foreground); user-select: none }
.numbered .tank-number { display: inline }
.plus { stroke: var(--muted-foreground); stroke-width: 2; stroke-linecap: round; opacity: 0.7 }
.mark-working { fill: var(--working) }
.mark-unreported { fill: var(--ground); stroke: var(--muted-foreground); stroke-width: 3; stroke-dasharray: 4.5 3.35 }
.mark-down { fill: var(--down) }
.mark-claimed { fill: var(--claimed) }
.glyph { fill: none; stroke: var(--ground); stroke-width: 3; stroke-linecap: round; stroke-linejoin: round }

/* These marks grow with the array, so that they can be made out without zooming in. */
.array { --growth: var(--crowding) }
@media (width < 56rem) { .array { --growth: calc(1.8 * var(--crowding)) } }
.counter { scale: max(1, var(--growth)) }
.base .house { scale: max(1, 0.55 * var(--growth)) }

.base, .route-line, .stop-mark { pointer-events: none }
.route-line { fill: none; stroke: var(--foreground); stroke-width: 2.5; stroke-linejoin: round; opacity: 0.75; vector-effect: non-scaling-stroke }
.stop-mark circle { fill: var(--foreground); stroke: var(--ground); stroke-width: 2 }
.stop-mark text { font-size: 17px; font-weight: 700; text-anchor: middle; fill: var(--ground); user-select: none }
.house { fill: none; stroke: var(--foreground); stroke-width: 4; stroke-linejoin: round }
.legend .house { stroke-width: 7 }

.legend { display: flex; flex-wrap: wrap; gap: 0.25rem 1rem; margin: 0; padding: 0.6rem 1rem; list-style: none; font-size: 0.8rem; color: var(--muted-foreground) }
.legend li { display: flex; align-items: center; gap: 0.3rem; margin: 0 }
.legend svg { width: 1.15rem; height: 1.15rem }
