@import "stet/look";

@palette { color: #0b7285; gray: cool }

:root {
  --font-size: 14px;
  font-variant-numeric: tabular-nums;
}

/* These are set on the chart too, which is dark whatever the page is. */
:root, .dark {
  --scope: light-dark(#fff, #0c1a22);
  --trace: light-dark(#0b7285, #4fd8eb);
  --good: light-dark(#15753c, #56d68a);
  --close: light-dark(#c27a00, #f5b942);
  --bad: light-dark(#c0262d, #ff7b7b);
}

html, body { background: light-dark(#f2f5f6, #060c10); }

.page { max-width: 1440px; margin-inline: auto; padding: 1rem 1.5rem 3rem; }

.masthead {
  display: flex;
  flex-wrap: wrap;
  align-items: center;
  justify-content: space-between;
  gap: 0.75rem 1.5rem;
  margin-bottom: 1rem;

  h1 { display: flex; align-items: center; gap: 0.5rem; font-size: 1.35rem; }
  h1 svg { color: var(--trace); }
  p { margin: 0; color: var(--muted-foreground); }
}

.panel {
  padding: 0.9rem 1rem;
  border: 1px solid var(--border);
  border-radius: 14px;
  background: var(--card);

  h2 { margin: 0; font-size: 1.05rem; }
  > p { margin: 0; }
  tr { --row-background: var(--card); }
  th { background-color: var(--card); }

  > header {
    display: flex;
    flex-wrap: wrap;
    align-items: center;
    justify-content: space-between;
    gap: 0.5rem 1rem;
    margin-bottom: 0.7rem;
  }
}

.inline-field {
  display: flex;
  align-items: center;
  gap: 0.6rem;
  font-weight: 400;

  .number-field { width: 7.5rem; }
}

.banner {
  --tone: var(--muted-foreground);
  display: flex;
  gap: 0.7rem;
  padding: 0.8rem 1rem;
  border: 1px solid color-mix(in srgb, var(--tone) 35%, transparent);
  border-radius: 14px;
  background: color-mix(in srgb, var(--tone) 9%, var(--card));
  overflow-wrap: anywhere;

  &.good { --tone: var(--good); }
  &.bad { --tone: var(--bad); }
  > svg { flex: none; width: 1.7rem; height: 1.7rem; color: var(--tone); }
  h2 { margin: 0; font-size: 1.25rem; color: var(--tone); }
  p { margin: 0.1rem 0 0; line-height: 1.35; }
}

.color-1 { --part: light-dark(#7048e8, #b197fc); }
.color-2 { --part: light-dark(#c75c00, #ffb054); }
.color-3 { --part: light-dark(#c2258a, #f78ac8); }
.color-4 { --part: light-dark(#5c850d, #b4e05a); }
.color-5 { --part: light-dark(#1c64d6, #74a9fc); }
.color-0 { --part: light-dark(#85663d, #d9c09a); }

.swatch {
  margin-inline: 2px;
  display: inline-block;
  flex: none;
  width: 0.6rem;
  height: 0.6rem;
  border-radius: 2px;
  background: var(--part);
  rotate: 45deg;
  print-color-adjust: exact;
}

.bench {
  display: grid;
  grid-template-columns: minmax(0, 1fr);
  gap: 1rem;
  align-items: start;

  > aside { display: grid; grid-template-columns: minmax(0, 1fr); gap: 0.75rem; }
}

@media screen and (min-width: 800px) and (max-width: 1099px) {
  .bench > aside { grid-template: auto 1fr / 1fr 28rem; align-items: start; }
  .bench .shaker { grid-area: 1 / 2 / span 2; }
}

@media screen and (min-width: 1100px) {
  .bench { grid-template-columns: minmax(0, 1fr) 28rem; }
  .bench > * { grid-column: 1; }
  .bench > aside { grid-area: 1 / 2 / span 6; }
}

/* The verdict stays in sight while the tables are edited, if all of its column fits. */
@media screen and (min-width: 1100px) and (min-height: 720px) {
  .bench > aside { position: sticky; top: 1rem; }
}

@media (max-width: 600px) {
  .page { padding-inline: 0.6rem; }
}

.dialog-buttons { display: flex; flex-wrap: wrap; justify-content: end; gap: 0.5rem; }
