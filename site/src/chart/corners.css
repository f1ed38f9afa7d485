circle { fill: var(--scope); stroke: var(--trace); stroke-width: 2.5; outline: none; transition: r 0.1s; }
.dense circle { r: 1.5px; stroke-width: 1; }
.active circle, circle:focus { fill: var(--trace); r: 7.5px; }
circle:focus { stroke: var(--foreground); }
.new circle { fill: var(--scope); stroke-dasharray: 3 2.5; stroke-width: 2; }

.slope { fill: var(--trace); stroke: var(--scope); stroke-width: 3; stroke-opacity: 0.6; paint-order: stroke; font-size: 11px; text-anchor: middle; }
