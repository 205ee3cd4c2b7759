.booking {
  display: flex;
  flex-wrap: wrap;
  align-items: center;
  gap: 0.5rem 1rem;
  min-height: 2.9rem;
}

.prospects { flex: 1 1 20rem }
.closed { flex: 1 1 20rem; color: var(--muted-foreground) }

ul {
  display: flex;
  flex-wrap: wrap;
  gap: 0.15rem 1.25rem;
  margin: 0.15rem 0 0;
  padding: 0;
  list-style: none;
  color: var(--muted-foreground);
  font-size: 0.85rem;
}

li { margin: 0 }
button { min-width: 9.5rem; min-height: 2.6rem }

@media (max-width: 36rem) {
  .prospects, .closed { flex-basis: 100% }
  button { flex: 1; min-width: 0 }
}
