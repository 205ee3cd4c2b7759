.way { outline: none }
.way:empty { position: absolute }
.held-back { margin: 0 0 0.75rem }

/* Here the row is at the right, and the switch shouldn't move when it brings Ask for help. */
@media (min-width: 60.01rem) {
  .way { flex-direction: row-reverse }
}
