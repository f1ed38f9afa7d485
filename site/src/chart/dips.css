polyline { fill: none; stroke-linejoin: round; }
.profile { stroke: var(--trace); stroke-width: 2.5; }
.other { stroke: var(--foreground); stroke-width: 1.25; stroke-dasharray: 4 3; }
.gap { fill: var(--foreground); fill-opacity: 0.2; }
.leader { stroke: var(--foreground); stroke-opacity: 0.45; }

.depth {
  fill: var(--foreground);
  stroke: var(--scope);
  stroke-width: 3;
  paint-order: stroke;
  font-weight: 600;
  text-anchor: middle;
}
