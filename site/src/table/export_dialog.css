.export { width: 52rem; max-width: calc(100vw - 2rem); }
.export :global(.verdict) { min-height: 0; }
h2, p { margin: 0; }
