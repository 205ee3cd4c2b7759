.fold { width: calc(100% - 3rem); margin-inline-start: 3rem; cursor: crosshair }
.fold .rule { opacity: 0.5 }
.blank { font-size: 0.9rem; stroke: var(--card); stroke-width: 10; paint-order: stroke }

/* When the period changes, each hour slides to its new column. */
.tile, .trial { transition: translate 0.35s ease-out }

.trial { fill: var(--planet); opacity: 0.25 }
.trial.refuted { fill: var(--starlight); opacity: 0.12 }

.absent { fill: var(--steady-tile); stroke: var(--card) }
.clouded { fill: var(--card); stroke: var(--fine-gray); stroke-dasharray: 1.5 2 }
.crossed { fill: var(--planet); filter: drop-shadow(0 0 4px var(--planet)) }
.unlabelled { fill: var(--unlabelled) }
.unsure { fill: var(--planet); fill-opacity: 0.25; stroke: var(--planet); stroke-dasharray: 2 2 }
.objection { fill: none; stroke: var(--bad); stroke-width: 1.5 }

.start { fill: var(--steady) }
.start.standing { fill: var(--planet) }

@media (forced-colors: active) {
  .fold .rule { opacity: 1 }
  .trial, .trial.refuted { fill-opacity: 0.15; stroke: var(--planet); opacity: 1 }
  .trial.refuted { stroke: var(--cloud) }
  .clouded { stroke-dasharray: 2 1.5 }
  .crossed { filter: none }
}
