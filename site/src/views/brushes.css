.brushes > header { display: flex; align-items: start; justify-content: space-between; gap: 0.5rem; }

h3 {
  display: flex;
  align-items: baseline;
  gap: 0.4rem;
  margin: 0 0 0.2rem;
  font: 650 0.9rem var(--font-sans);
}
h3 small { font-size: 0.75rem; font-weight: 400; color: var(--muted-foreground); }
h3 > :last-child { margin-inline-start: auto; }
h3 output { font-weight: 400; }

.option {
  display: grid;
  grid-template-columns: auto 7.6em minmax(0, 1fr) 2.4em;
  align-items: center;
  gap: 0.5rem;
  margin-inline: -0.4rem;
  padding: 0.28rem 0.4rem;
  border-radius: 6px;
  font-size: 0.88rem;
  font-weight: 400;
  overflow-wrap: anywhere;
  cursor: pointer;
}
.option:hover { background: var(--page); }
.option:has(:checked) { font-weight: 650; }
section:has(:checked) .option:not(:has(:checked)) :global(.stacked) { opacity: 0.25; }
.share { white-space: nowrap; text-align: end; font-variant-numeric: tabular-nums; }

/* The brushes stay in sight beside the results, and scroll by themselves in a low window. */
@media (min-width: 68.01rem) {
  .brushes { position: sticky; top: 1rem; max-height: calc(100dvh - 2rem); overflow-y: auto; }
}

@media (min-width: 44rem) and (max-width: 68rem) {
  .brushes { display: grid; grid-template-columns: 1fr 1fr; gap: 0.75rem 2rem; }
  .brushes > header, .brushes > section:first-of-type { grid-column: 1 / -1; }
}
