.catalog { width: min(44rem, 100% - 1.5rem); max-width: none }
header { display: flex; align-items: center; justify-content: space-between }
p { color: var(--muted-foreground) }

.constellations { display: grid; grid-template-columns: repeat(auto-fit, minmax(8rem, 1fr)); gap: 0.6rem }

.constellations button {
  display: flex;
  flex-direction: column;
  align-items: center;
  justify-content: start;
  gap: 0.1rem;
  padding: 0.7rem;
  border: 1px solid var(--border);
  border-radius: 12px;
  background: var(--well);
  text-align: center;
  white-space: normal;
}

.constellations button:hover { border-color: var(--primary) }
.constellations svg { width: 100%; height: 5rem }
.constellations b { font: 1.2rem var(--font-heading) }
small { color: var(--muted-foreground) }
polyline { fill: none; stroke: var(--steady) }
circle { fill: #ffe9ad }

/* The table's equal columns would cut its rows off here, so each gets just the room that it needs.
   Two lines of this text still fit a row's height, which the long list counts on. */
@media (max-width: 46rem) {
  .logbook :global(table) { table-layout: auto; min-width: 0; font-size: 0.8rem; line-height: 1.2 }
  .logbook :global(:is(th, td)) { width: auto; max-width: none; padding: 0 0.5rem 0 0; white-space: normal }
  .logbook :global(:is(th, td):last-child) { padding: 0 }
  .logbook :global(.table-sort *) { white-space: normal; text-align: end }
  .logbook button { padding-inline: 0.4rem }
  .row-link { white-space: nowrap }
}

@media (max-width: 23rem) {
  .catalog { padding-inline: 0.75rem }
  .row-link { white-space: normal }
}

@media (forced-colors: active) {
  circle { fill: CanvasText }
}
