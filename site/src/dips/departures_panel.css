.deepest { display: flex; gap: 0.6rem; align-items: center; font-weight: 400; }
.deepest :global(.number-field) { width: 5.5rem; }
.departures .cost { max-width: none; margin-top: 0.7rem; color: var(--muted-foreground); }
.swatch { margin-inline-end: 0.2rem; }
