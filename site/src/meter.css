.meter { --tone: var(--good); display: flex; align-items: center; gap: 0.4rem; }
.meter.near { --tone: var(--close); }
.meter.over { --tone: var(--bad); }
.track { position: relative; flex: 1; height: 6px; border-radius: 3px; background: var(--muted); }
.fill { height: 100%; border-radius: 3px; background: var(--tone); print-color-adjust: exact; }

.track::after {
  content: "";
  position: absolute;
  inset: -3px auto -3px 80%;
  border-left: 2px solid var(--foreground);
  opacity: 0.55;
}

.percent { width: 2.9rem; text-align: end; font-size: 0.8rem; line-height: 1; color: var(--muted-foreground); }
.over .percent { color: var(--bad); font-weight: 700; }
