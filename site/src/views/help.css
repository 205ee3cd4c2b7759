.help { width: min(36rem, 100% - 1.5rem); max-width: none }
h2 { outline: none }
ol, ul { display: grid; gap: 0.6rem; padding-inline-start: 1.3rem }
b, li::marker { color: var(--primary) }
p { color: var(--muted-foreground) }
