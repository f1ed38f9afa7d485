.export { width: 58rem; max-width: calc(100vw - 2rem); }
.export :global(.verdict) { min-height: 0; }
h2, p { margin: 0; }
.columns { --gap: 0.75rem; --column-width: 18rem; align-items: stretch; }
.export :global(td) { height: auto; padding-block: 0.3rem; }
.heading { white-space: pre-wrap; overflow-wrap: anywhere; }
.whole-hertz { display: flex; flex-wrap: wrap; align-items: center; gap: 0.25rem 1rem; }
.export .obstacle { color: var(--bad); }
