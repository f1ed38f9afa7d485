.part {
  display: grid;
  gap: 0.5rem;
  margin: 0;
  padding: 0.5rem 0.8rem 0.8rem;
  border: 1px solid var(--border);
  border-radius: 10px;
  break-inside: avoid;
}

.title { display: flex; align-items: center; gap: 0.2rem; margin-inline-end: -0.35rem; }
.title input { flex: 1; min-width: 0; padding-inline: 0.35rem; font-weight: 650; text-overflow: ellipsis; }
.title input:not(:hover, :focus) { border-color: transparent; background: none; box-shadow: none; }

.feels { display: grid; grid-template-columns: auto 1fr; gap: 1rem; align-items: center; }
.feels strong { font-size: 1.7rem; line-height: 1; }
.feels small { font-size: 0.9rem; font-weight: 400; }
.feels .over { color: var(--bad); }

dl, .fields { display: grid; grid-template-columns: 1fr 1fr 1.2fr; gap: 0.5rem; margin: 0; }
dt, label { font-size: 0.85rem; font-weight: 400; color: var(--muted-foreground); }
dd { margin: 0; font-weight: 600; }
label { gap: 0.15rem; }
