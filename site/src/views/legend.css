li { display: flex; align-items: center; margin: 0 }
.swatch { display: inline-block; width: 1.1rem; height: 0.55rem; margin-inline-end: 0.35rem }

/* A dip has the same colors in the calendar and in the fold. */
.dip { background: var(--planet) }
.either { border: 1px dashed var(--planet); background: color-mix(in srgb, var(--planet) 25%, transparent) }
.unlabelled { background: var(--unlabelled) }

/* The calendar draws each hour as a bar. */
.likely { height: 3px; background: var(--planet) }
.tried { border: 1px solid var(--foretold) }
:global(.barred) .steady { background: var(--steady) }
:global(.barred) .cloud { background: var(--cloud) }

/* The fold draws it as a tile, which is tall for a dip. */
:global(.tiled) :is(.dip, .either, .unlabelled) { width: 0.8rem; height: 0.8rem; border-radius: 2px }
:global(.tiled) .steady { height: 5px; background: var(--steady-tile) }
:global(.tiled) .cloud { height: 6px; border: 1px dotted var(--fine-gray) }
.ring { width: 0.9rem; height: 0.9rem; border: 1.5px solid var(--bad); border-radius: 50% }

/* Where a dip is drawn as a dot, an unlabelled one is hollow. */
:global(.dotted) .unlabelled { width: 10px; height: 10px; border: 2px solid var(--unlabelled); border-radius: 50%; background: none }

/* The map's kept orbits. */
.fitting { width: 7px; height: 7px; border-radius: 50%; background: var(--planet) }
.unfit { width: 5px; height: 5px; border-radius: 50%; background: var(--fine-gray) }

/* A swatch keeps its colors, as its mark does, and follows the calendar's changes of shape. */
@media (forced-colors: active) {
  .swatch { forced-color-adjust: none }
  :global(.barred) .steady { height: 2px }
  :global(.almanac:has(.revealed)) .tried { background: color-mix(in srgb, var(--planet) 45%, transparent) }
}
