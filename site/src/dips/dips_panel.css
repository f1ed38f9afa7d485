.departures .cost { max-width: none; text-wrap: wrap; margin-top: 0.7rem; color: var(--muted-foreground); }
.departures :global(td) { min-width: 0; }
.departures :global(th) { white-space: normal; }
