.shaker { display: grid; gap: 0.5rem; }
ul { --unit-width: 4rem; display: grid; gap: 0.45rem; margin: 0; padding: 0; list-style: none; }
.limit { display: grid; grid-template-columns: minmax(0, 1fr) 9rem; gap: 0.8rem; align-items: center; }
.heading h2 { font-size: 0.85rem; color: var(--muted-foreground); }
.needed { display: flex; flex-wrap: wrap; justify-content: space-between; column-gap: 0.5rem; }
.needed strong { white-space: nowrap; }
.needed .over { color: var(--bad); }

.masses {
  display: grid;
  grid-template-columns: repeat(3, 1fr);
  gap: 0.5rem;
  margin-top: 0.3rem;
  padding-top: 0.7rem;
  border-top: 1px solid var(--border);
}

@media (max-width: 440px) {
  .masses { grid-template-columns: 1fr 1fr; }
  .limit { gap: 0.5rem; font-size: 0.92rem; }
}
