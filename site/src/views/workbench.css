.workbench { grid-column: 1 / -1; padding-top: 0.5rem }
.workbench > header { justify-content: start; column-gap: 1.5rem }
.workbench :global([role=tabpanel]) { margin: 0; padding: 0 }

.pages { display: grid; grid-template-columns: minmax(0, 7fr) minmax(0, 4fr); gap: 1rem 2.5rem }
.folding { display: flex; flex-direction: column; gap: 0.5rem }

@media (max-width: 60rem) {
  .pages { grid-template-columns: minmax(0, 1fr) }
}
