.method { padding-block: 0.3rem; }
summary { font-weight: 600; }
ul { display: grid; gap: 0.4rem; margin-block: 0 0.6rem; color: var(--muted-foreground); }
