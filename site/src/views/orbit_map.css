.orbits { position: relative; display: flex; flex-direction: column; justify-content: space-between; gap: 2.4rem }

/* The count sits in the corner that the map leaves empty, since no start is later than its period. */
.count { position: absolute; color: var(--muted-foreground); pointer-events: none }
.count b { color: var(--planet); font: 2.1rem/1 var(--font-heading) }

.map { width: calc(100% - 2rem); margin-top: 1.6rem; cursor: pointer }
.map svg { overflow: visible }
.dots { stroke-linecap: round; vector-effect: non-scaling-stroke }
.all { stroke: var(--border); stroke-width: 1.8 }
.standing { stroke: var(--planet); stroke-width: 2.2; transition: stroke-width 0.4s }
.standing.few { stroke-width: 6 }
.dots.fitting { stroke: var(--planet); stroke-width: 7 }
.dots.unfit { stroke: var(--fine-gray); stroke-width: 5 }
.tried { fill: none; stroke: var(--trial-ring); stroke-width: 1.5 }

.legend { justify-content: center }

.steppers { display: flex; justify-content: center; gap: 0.5rem }

@media (forced-colors: active) {
  .all { stroke-width: 1.4 }
  .standing { stroke-width: 3 }
  .tried { stroke-width: 2.5 }
}
