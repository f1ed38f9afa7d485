.axis-tabs { display: flex; flex-wrap: wrap; align-items: center; gap: 0.25rem; margin-bottom: 0.75rem; }

/* No tab's size depends on what's in it. Otherwise a name that's stored as the mouse goes down would
   move the tab that's being pressed. */
.tabs { flex: 1 1 30rem; display: grid; grid-template-columns: repeat(auto-fill, minmax(max(6.5rem, 16%), 1fr)); gap: 0; margin: 0; }
.tabs :global([role=tab]) { min-width: 0; padding-inline: 0.6rem; justify-content: center; }
.name { overflow: hidden; text-overflow: ellipsis; white-space: pre; }
.mark { display: flex; flex: none; color: var(--bad); }

@media print { .axis-tabs > button { display: none; } }
