.toolbar { display: flex; flex-wrap: wrap; align-items: center; gap: 0.25rem; }

@media (max-width: 440px) {
  .toolbar { gap: 0; }
  .toolbar :global(button:not(.icon)) { padding-inline: 0.45rem; }
}

@media print { .toolbar { display: none; } }
