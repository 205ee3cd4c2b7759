.shortlist { display: grid; grid-column: 1 / -1; gap: 0.6rem; outline: none }
header { display: flex; flex-wrap: wrap; align-items: center; gap: 0.3rem 0.8rem }
header p { color: var(--muted-foreground) }

ul { display: grid; grid-template-columns: repeat(auto-fill, minmax(min(17rem, 100%), 1fr)); gap: 0.5rem; margin: 0; padding: 0; list-style: none }
ul:empty { display: none }

li {
  display: flex;
  flex-wrap: wrap;
  align-content: start;
  justify-content: space-between;
  gap: 0.3rem;
  margin: 0;
  padding: 0.5rem 0.6rem;
  border: 1px solid var(--border);
  border-radius: 10px;
  background: var(--well);
}

li p { flex-basis: 100%; font-size: 0.85rem }
li [aria-pressed] { color: var(--planet) }
li [aria-pressed=true] { border-color: var(--planet) }

@media (forced-colors: active) {
  li [aria-pressed=true] { border-color: Highlight; color: HighlightText }
}
