figure { margin: 0; padding: 0.2rem 0.4rem 0.3rem; border-radius: 8px; background: color-mix(in srgb, var(--part) 6%, var(--card)); }
svg { display: block; width: 100%; }
polyline { fill: none; stroke-linejoin: round; }
.table-trace { stroke: var(--trace); stroke-width: 0.7; opacity: 0.6; }
.part-trace { stroke: var(--part); stroke-width: 1.3; }
.spring { stroke: var(--muted-foreground); stroke-width: 1.2; }
.base { fill: var(--trace); }
.pen { fill: var(--part); }
figcaption { margin: 0; font-size: 0.8rem; color: var(--muted-foreground); }
