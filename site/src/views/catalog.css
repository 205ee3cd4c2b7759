.catalog { width: min(44rem, 100% - 1.5rem); max-width: none }
header { display: flex; align-items: center; justify-content: space-between }
p { color: var(--muted-foreground) }

.constellations { display: grid; grid-template-columns: repeat(auto-fit, minmax(8rem, 1fr)); gap: 0.6rem }

.constellations button {
  display: flex;
  flex-direction: column;
  align-items: center;
  justify-content: start;
  gap: 0.1rem;
  padding: 0.7rem;
  border: 1px solid var(--border);
  border-radius: 12px;
  background: var(--well);
  text-align: center;
  white-space: normal;
}

.constellations button:hover { border-color: var(--primary) }
.constellations svg { width: 100%; height: 5rem }
.constellations b { font: 1.2rem var(--font-heading) }
small { color: var(--muted-foreground) }
polyline { fill: none; stroke: var(--steady) }
circle { fill: #ffe9ad }
