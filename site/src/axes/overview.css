h2, strong { white-space: pre-wrap; overflow-wrap: anywhere; }
.passed { color: var(--good); }
.failed { color: var(--bad); }
.overview :global(td) { min-width: 0; }
.overview :global(th) { white-space: normal; }
