.masthead { display: flex; flex-wrap: wrap; align-items: center; gap: 0.5rem 1.5rem; overflow-wrap: anywhere; }
hgroup { flex: 1 1 30rem; min-width: 0; }
h1 { margin: 0; font-size: 2.2rem; line-height: 1.15; letter-spacing: -0.01em; }
.source { margin: 0.2rem 0 0; color: var(--muted-foreground); }
.source strong { color: var(--foreground); }
.row :global(button:not(.primary)) { background: var(--background); box-shadow: inset 0 0 0 1px var(--border); }

.news, .refusal { flex: 1 0 100%; }
.news:empty { position: absolute; }
.alert, .refusal p { margin: 0; }
.news .alert { display: flex; align-items: center; gap: 0.6rem; }
.refusal { display: flex; align-items: start; justify-content: space-between; gap: 1rem; }
.refusal ul { margin: 0; padding: 0; list-style: none; }
.refusal li { margin-top: 0.25rem; }

@media (max-width: 40rem) {
  h1 { font-size: 1.7rem; }
}
