.chart {
  padding: 0.75rem 0.5rem;
  border-radius: 14px;
  background: var(--scope);
  color: var(--foreground);
}

header { display: flex; flex-wrap: wrap; justify-content: space-between; gap: 0.4rem 1rem; margin-inline: 1rem; }
header label { font-size: 0.9rem; }

svg { display: block; overflow: visible; width: 100%; font-size: 12px; user-select: none; touch-action: none; }
.can-add { cursor: copy; }
.can-grab { cursor: grab; }
.grabbing { cursor: grabbing; }

.area { fill: var(--trace); fill-opacity: 0.13; }
.hint, .rounding { max-width: none; margin: 0.4rem 1rem 0; font-size: 0.85rem; }
.hint { color: var(--muted-foreground); }

@media print {
  .chart { color-scheme: light; }
  .hint, header label { display: none; }
}
