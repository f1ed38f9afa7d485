.verdict {
  --tone: var(--muted-foreground);
  display: flex;
  gap: 0.7rem;
  min-height: 5.9rem;
  padding: 0.85rem 1rem;
  border: 1px solid color-mix(in srgb, var(--tone) 35%, transparent);
  border-radius: 14px;
  background: color-mix(in srgb, var(--tone) 10%, var(--card));
}

.verdict[data-verdict="passed"] { --tone: var(--good); }
.verdict[data-verdict="failed"] { --tone: var(--bad); }
.verdict > :global(svg) { flex: none; width: 1.7rem; height: 1.7rem; color: var(--tone); }
h2 { margin: 0; font-size: 1.25rem; color: var(--tone); }
p { margin: 0.1rem 0 0; line-height: 1.35; }
