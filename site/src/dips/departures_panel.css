.departures .cost { max-width: none; margin-top: 0.7rem; color: var(--muted-foreground); }
.swatch { margin-inline-end: 0.2rem; }
