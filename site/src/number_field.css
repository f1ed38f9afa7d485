.number-field { min-width: 0; width: 100%; }
input { min-width: 0; width: 100%; text-align: end; font-variant-numeric: tabular-nums; }
.unit { flex: none; min-width: var(--unit-width, 0); padding-inline-start: 0; white-space: nowrap; font-size: 0.8rem; color: var(--muted-foreground); }
