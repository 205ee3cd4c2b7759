.sliders { display: flex; flex-wrap: wrap; gap: 0.25rem 1.5rem }
.sliders label { display: flex; flex: 1 1 13rem; align-items: center; gap: 0.5rem; font-weight: 400 }
.sliders label:first-child { flex-grow: 5 }
.sliders span { flex: none; width: 5.2rem; color: var(--muted-foreground) }
.sliders b { color: var(--foreground); font-variant-numeric: tabular-nums }
.sliders input { flex: 1; min-width: 0; --primary: var(--planet) }

strong { white-space: nowrap }
strong :global(svg) { margin-inline-end: 0.25rem }
strong.refuted { color: var(--bad) }
strong.misfit { color: var(--primary) }
strong.standing, strong.fits { color: var(--good) }

.gap {
  display: flex;
  flex-wrap: wrap;
  align-items: center;
  gap: 0.3rem 0.4rem;
  min-height: 1.9rem;
  color: var(--muted-foreground);
}

.gap button { border-color: var(--planet); color: var(--planet) }
.gap .refuted { border-color: var(--border); color: var(--muted-foreground); text-decoration: line-through }

@media (forced-colors: active) {
  .gap [aria-pressed=true] { border-color: Highlight; color: HighlightText }
}
