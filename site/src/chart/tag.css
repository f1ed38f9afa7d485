.tag { display: none; pointer-events: none; }
:global(.active) > .tag, :global(:focus-visible) + .tag { display: block; }
rect { fill: var(--foreground); }
text { fill: var(--scope); font-weight: 600; text-anchor: middle; }
