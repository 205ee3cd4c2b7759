.tonight {
  display: grid;
  grid-template-columns: minmax(0, 2fr) minmax(0, 3fr);
  gap: 0;
  min-height: 16.5rem;
  padding: 0;
  overflow: hidden;
}

.window { position: relative; mask-image: linear-gradient(to right, #000 82%, transparent) }
.report { display: flex; flex-direction: column; gap: 0.4rem; padding: 0.8rem 1rem }
.report header { display: flex; flex-wrap: wrap; align-items: baseline; justify-content: space-between; column-gap: 0.5rem }
.summary { color: var(--muted-foreground) }

.welcome { display: grid; gap: 0.7rem; margin-block: auto; font-size: 1rem }
.welcome h2 { font-size: 1.7rem; line-height: 1.15 }

.cloud { fill: var(--cloud); opacity: 0.3; shape-rendering: crispEdges }
.trace { stroke: var(--starlight); stroke-width: 1.5; opacity: 0.7 }
.reading { fill: var(--starlight) }
.dip circle { fill: var(--planet); filter: drop-shadow(0 0 5px var(--planet)) }
.dip.unlabelled { --planet: var(--unlabelled) }
.dip.unlabelled circle { fill: var(--card); stroke: var(--planet); stroke-width: 2; filter: none }
.leader { stroke: var(--planet); stroke-dasharray: 1 3 }
.dip text { fill: var(--planet); font-size: 0.8rem; font-weight: 600 }

@media (min-width: 60.01rem) {
  :global(.by-hand) .tonight { grid-template-columns: 22rem minmax(0, 1fr) }
}

@media (max-width: 36rem) {
  .tonight { grid-template-columns: minmax(0, 1fr) }
  .window { height: 13rem; mask-image: linear-gradient(#000 90%, transparent) }
}

@media (forced-colors: active) {
  .cloud { fill-opacity: 0.3; stroke: var(--cloud); opacity: 1 }
  .trace { opacity: 1 }
  .dip circle { filter: none }
}
