.labelling { flex: 3.2; margin: 0; padding: 0; columns: 19.5rem; column-gap: 1.5rem; column-rule: 1px solid var(--border); list-style: none }

li { display: flex; align-items: center; gap: 4px; margin: 0; padding-block: 2px; break-inside: avoid }
span { flex: 1; color: var(--muted-foreground); font-size: 0.8rem }
b { color: var(--foreground); font-variant-numeric: tabular-nums }
.ghost { min-height: 1.7rem; padding: 0 0.35rem }

.toggle {
  flex: none;
  justify-content: center;
  width: 1.7rem;
  height: 1.7rem;
  min-height: 0;
  padding: 0;
  border: 1px solid var(--input);
  border-radius: 50%;
  color: var(--muted-foreground);
  text-align: center;
}

.toggle:enabled:hover { border-color: var(--planet) }
.toggle[aria-pressed=true] { border-color: var(--planet); background: var(--planet); color: var(--background); font-weight: 700 }

@media (max-width: 60rem) {
  .labelling { columns: 21rem }
  .toggle { width: 2.25rem; height: 2.25rem }
  .ghost { min-height: 2.25rem }
}

@media (forced-colors: active) {
  .toggle[aria-pressed=true] { color: Canvas }
}
