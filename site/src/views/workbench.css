.workbench { grid-column: 1 / -1; padding-top: 0.5rem }
.workbench > header { justify-content: start; column-gap: 1.5rem }
.workbench :global([role=tabpanel]) { margin: 0; padding: 0 }

.legend { margin-inline-start: auto }

.pages { display: grid; grid-template-columns: minmax(0, 7fr) minmax(0, 4fr); gap: 1rem 2.5rem }
.pages > :global(.orbits) { grid-area: 1 / 2 }
.folding { display: flex; flex-direction: column; gap: 0.5rem }

@media (max-width: 60rem) {
  .pages { grid-template-columns: minmax(0, 1fr) }
  .pages > :global(.orbits) { grid-area: auto }
}

/* Three tabs fit across most phones, and take a second row on the rest. */
@media (max-width: 36rem) {
  .workbench :global([role=tablist]) { flex-wrap: wrap; gap: 0 0.6rem }
}

@media (forced-colors: active) {
  .workbench :global([role=tab]) { padding-inline: 0.4rem }
  .workbench :global([role=tab][aria-selected=true]) { outline-color: HighlightText; outline-offset: -4px }
}
