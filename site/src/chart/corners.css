circle { fill: var(--scope); stroke: var(--trace); stroke-width: 2.5; outline: none; transition: r 0.1s; }
.active circle, circle:focus { fill: var(--trace); r: 7.5px; }
circle:focus { stroke: var(--foreground); }
.new circle { fill: var(--scope); stroke-dasharray: 3 2.5; stroke-width: 2; }

.slope { fill: var(--trace); font-size: 11px; text-anchor: middle; }
