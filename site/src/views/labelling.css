/* On a wide page the list scrolls, so that a new dip doesn't move the Watch button. */
.labelling { display: grid; align-content: start; gap: 2px; height: 10.4rem; margin: 0; padding: 3px; overflow-y: auto; list-style: none }

li { display: flex; align-items: center; gap: 4px; margin: 0 }
span { flex: 1; color: var(--muted-foreground); font-size: 0.8rem; white-space: nowrap }
b { color: var(--foreground); font-variant-numeric: tabular-nums }
.ghost { min-height: 1.55rem; padding: 0 0.35rem }

.toggle {
  flex: none;
  justify-content: center;
  width: 1.55rem;
  height: 1.55rem;
  min-height: 0;
  padding: 0;
  border: 1px solid var(--input);
  border-radius: 50%;
  color: var(--muted-foreground);
  text-align: center;
}

.toggle:enabled:hover { border-color: var(--planet) }
.toggle[aria-pressed=true] { border-color: var(--planet); background: var(--planet); color: var(--background); font-weight: 700 }

@media (max-width: 60rem) {
  .labelling { height: auto; gap: 4px; padding: 0; overflow: visible }
  span { white-space: normal }
  .toggle { width: 2.25rem; height: 2.25rem }
  .ghost { min-height: 2.25rem }
}
