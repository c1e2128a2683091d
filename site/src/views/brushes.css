.brushes > header { display: flex; align-items: start; justify-content: space-between; gap: 0.5rem; }

h3 {
  display: flex;
  align-items: baseline;
  gap: 0.4rem;
  margin: 0 0 0.2rem;
  font: 650 0.9rem var(--font-sans);
}
h3 small { font-size: 0.75rem; font-weight: 400; color: var(--muted-foreground); }
h3 > :last-child { margin-inline-start: auto; }
h3 output { font-weight: 400; }

/* The brushes stay in sight beside the results, and scroll by themselves in a low window. */
@media (min-width: 62.01rem) {
  .brushes { position: sticky; top: 1rem; max-height: calc(100dvh - 2rem); overflow-y: auto; }
}
