.catalog { width: min(44rem, 100% - 1.5rem); max-width: none }
header { display: flex; align-items: center; justify-content: space-between }
p { color: var(--muted-foreground) }

.constellations { display: grid; grid-template-columns: repeat(auto-fit, minmax(8rem, 1fr)); gap: 0.6rem }

.constellations button {
  display: flex;
  flex-direction: column;
  align-items: center;
  justify-content: start;
  gap: 0.1rem;
  padding: 0.7rem;
  border: 1px solid var(--border);
  border-radius: 12px;
  background: var(--well);
  text-align: center;
  white-space: normal;
}

.constellations button:hover { border-color: var(--primary) }
.constellations svg { width: 100%; height: 5rem }
.constellations b { font: 1.2rem var(--font-heading) }
small { color: var(--muted-foreground) }
polyline { fill: none; stroke: var(--steady) }
circle { fill: var(--star) }

/* The table's own widths are in pixels, which wouldn't grow with the text. */
@media (width > 46rem) {
  .logbook :global(th:is(.numeric, :last-child)) { width: 6.5rem }
}

/* The arrows follow their heading in every column, and a cell doesn't cut off a focus ring. */
.logbook :global(.table-sort) { flex-direction: row }
.logbook :global(td:last-child) { overflow: visible }

/* The table's equal columns would cut its rows off here, so each gets just the room that it needs. */
@media (max-width: 46rem) {
  .logbook :global(table) { table-layout: auto; min-width: 0; font-size: 0.8rem; line-height: 1.2 }
  .logbook :global(tr > :is(th, td)) { width: auto; max-width: none; padding: 0 0.6rem 0 0; white-space: normal }
  .logbook :global(tr > :is(th, td):last-child) { padding: 0 }
  .logbook button { padding-inline: 0.4rem }
  .row-link { white-space: nowrap }
}

@media (max-width: 26rem) {
  .catalog { padding-inline: 0.75rem }
}

@media (max-width: 24rem) {
  .row-link { white-space: normal }
}

/* Four columns don't fit, so a row has its star and nights above its result and button. */
@media (max-width: 22rem) {
  .logbook { scroll-padding-block: 4.75rem 0.3rem }
  .logbook :global(:is(table, thead, tbody)) { display: block }
  .logbook :global(thead) { position: sticky; top: 0; z-index: 2; background: var(--popover) }
  .logbook :global(tr > :is(th, td)) { height: auto; padding: 0; border: none; box-shadow: none }

  .logbook :global(tr) {
    display: grid;
    grid-template-columns: 1fr auto;
    align-items: center;
    gap: 0.25rem;
    height: auto;
    padding-block: 0.3rem;
    border-bottom: 1px solid var(--border);
  }
}
