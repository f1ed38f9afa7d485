.response { fill: none; stroke: var(--part); stroke-width: 1.5; stroke-linejoin: round; }
line { stroke: var(--part); stroke-opacity: 0.45; stroke-dasharray: 2 4; }
rect { fill: var(--part); stroke-width: 2.5; outline: none; }
.active rect, rect:focus { stroke: var(--foreground); }
