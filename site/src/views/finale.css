.finale {
  display: grid;
  grid-column: 1 / -1;
  grid-template-columns: repeat(auto-fit, minmax(min(26rem, 100%), 1fr));
  align-items: center;
  overflow: hidden;
  background: linear-gradient(110deg, #090e2a, #161f52);
  scroll-margin-top: 6rem;
  outline: none;
}

.results { display: flex; flex-direction: column; justify-content: center; gap: 0.9rem; padding: 0.5rem }
.results h2 { font-size: 1.9rem; line-height: 1.15 }
.results .score { min-height: 1.5em; margin-top: 0.3rem; color: var(--muted-foreground) }
.labelled { color: var(--muted-foreground) }

ul { display: grid; gap: 0.6rem; margin: 0; padding: 0; list-style: none }
li { display: flex; align-items: baseline; gap: 0.6rem; margin: 0; font-size: 1rem }
li .letter { flex: none }
small { color: var(--muted-foreground) }
.waiting { visibility: hidden }
.right { color: var(--good) }
.wrong { color: var(--bad) }
