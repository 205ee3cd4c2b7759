.way { outline: none }
.way:empty { position: absolute }
.held-back { margin: 0 0 0.75rem }
