.almanac { grid-column: 1 / -1 }

.almanac .advice { margin-inline-end: auto; color: var(--primary) }

/* The longer key has a row of its own, so that a change of advice doesn't move the buttons. */
:global(.by-hand) .legend { flex-basis: 100% }

.nights { display: grid; grid-template-columns: auto repeat(36, minmax(0, 1fr)); margin-top: 0.45rem }

.clock {
  display: flex;
  flex-direction: column;
  justify-content: space-between;
  padding: 1rem 0.4rem 1rem 0;
  color: var(--muted-foreground);
  font-size: 0.7rem;
}

.night {
  position: relative;
  display: grid;
  grid-template-columns: minmax(0, 1fr);
  justify-items: center;
  gap: 3px;
  padding: 3px;
  border-radius: 7px;
  font-size: 0.8rem;
  font-weight: 400;
  line-height: 1rem;
}

/* The radio button covers its night, unseen, to take the clicks and the arrow keys. */
.night input { position: absolute; inset: 0; z-index: 1; width: 100%; height: 100%; margin: 0; opacity: 0 }
.night input:enabled { cursor: pointer }
.night:has(:enabled:hover) { background: var(--muted) }
.night:has(:checked) { background: var(--muted); box-shadow: 0 0 0 1.5px var(--primary) }
.night:has(:checked) .day { color: var(--primary); font-weight: 700 }
.night:has(:focus-visible) { outline: 2px solid var(--foreground); outline-offset: 2px }
.night > svg { width: 100%; height: 96px; border-radius: 3px; background: var(--well) }
.night svg { overflow: visible }
.night:not(.gone, .watched) > svg { background: var(--open-night) }
.gone .day, .gone .weather { opacity: 0.35 }

.month { position: absolute; top: -1.05rem; color: var(--muted-foreground); font-size: 0.68rem }

.weather { display: flex; font-size: 0.95rem; color: var(--muted-foreground) }
.weather.fine { color: var(--starlight) }
.weather.overcast { color: var(--cloud) }
.watched .weather { color: var(--primary) }

.chance { fill: var(--planet); opacity: 0.85 }
.foretold { fill: none; stroke: var(--foretold); stroke-width: 1.2 }
.revealed .foretold { fill: var(--planet); fill-opacity: 0.45 }
.hour.absent { fill: var(--steady) }
.hour.clouded { fill: var(--cloud) }
.hour.crossed { fill: var(--planet) }
.hour.unlabelled { fill: var(--unlabelled) }
.hour.unsure { fill: var(--planet); fill-opacity: 0.2; stroke: var(--planet); stroke-dasharray: 2 2 }

@media (max-width: 60rem) {
  .nights { grid-template-columns: repeat(18, minmax(0, 1fr)); row-gap: 0.9rem }
  .clock { display: none }
}

@media (max-width: 36rem) {
  .nights { grid-template-columns: repeat(12, minmax(0, 1fr)) }
  .night { gap: 1px; padding: 2px }
  .night > svg { height: 60px }
}

@media (forced-colors: active) {
  .night:has(:checked) { outline: 2px solid Highlight; outline-offset: -1px }
  .night:has(:focus-visible) { outline: 3px solid CanvasText; outline-offset: 1px }
  .night > svg { background: none; outline: 1px solid var(--border) }
  .night.gone > svg { outline-style: dotted }
  .gone .day, .gone .weather { color: GrayText; opacity: 1 }
  .chance { opacity: 1 }
  .hour.unsure { fill-opacity: 0.25 }

  /* Every color is strong here, so a steady hour is thin to let the dips stand out. */
  .hour.absent { transform-box: fill-box; transform-origin: center; scale: 1 0.3 }
}
