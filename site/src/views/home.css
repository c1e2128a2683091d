.home { width: min(66rem, 100vw); max-width: none; padding: 0; background: var(--page); }

.contents { display: grid; grid-template-columns: minmax(0, 1fr); gap: 1rem; padding: 1.25rem 1.5rem; }

header { display: flex; align-items: start; gap: 0.5rem 1rem; }
header hgroup { flex: 1; overflow-wrap: anywhere; }
header h2 { margin: 0; font: 700 1.8rem / 1.2 var(--font-heading); }
header p { margin: 0.2rem 0 0; color: var(--muted-foreground); }

@media (max-width: 40rem) {
  .contents { padding: 1rem 0.75rem; }
  header { flex-wrap: wrap; }
  header h2 { font-size: 1.4rem; }
  header :global(.efficiencies) { order: 1; width: 100%; }
}
