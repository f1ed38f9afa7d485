line { stroke: var(--foreground); stroke-opacity: 0.055; }
line.major { stroke-opacity: 0.18; }
text { fill: var(--muted-foreground); }
.x-label { text-anchor: middle; }
.y-label, .unit { text-anchor: end; }
.unit { font-weight: 600; }
