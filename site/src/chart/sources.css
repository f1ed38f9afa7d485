text { fill: var(--muted-foreground); font-size: 11px; }
.source text { text-anchor: end; }
.caption { font-weight: 600; }
line { stroke: var(--foreground); stroke-opacity: 0.18; }
polygon { fill: var(--trace); fill-opacity: 0.55; }
.broken polygon, .broken text { fill: var(--bad); fill-opacity: 1; }
