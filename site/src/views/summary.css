.summary { gap: 1rem; }
.summary header { display: flex; flex-wrap: wrap; align-items: start; gap: 0.75rem 2rem; }

.finding { flex: 1 1 22rem; margin: 0; font: 1.3rem / 1.35 var(--font-heading); }
.finding strong { color: var(--ink); }

.far-from-curve { display: flex; align-items: center; gap: 0.5rem; margin: 0; font-size: 1.1rem; font-weight: 650; }
.far-from-curve > :global(svg) { flex: none; }

.efficiencies {
  display: flex;
  gap: 1.25rem;
  margin: 0;
  padding: 0.45rem 0.9rem;
  border-radius: var(--radius);
  background: var(--page);
}
.efficiencies dt { font-size: 0.8rem; color: var(--muted-foreground); white-space: nowrap; }
.efficiencies dd { margin: 0; font-size: 1.4rem; font-weight: 650; font-variant-numeric: tabular-nums; }
.efficiencies div + div dd { color: var(--good); }
