.file-help { flex: 1 0 100%; margin: 0; padding: 0; border: 0; font-size: 0.88rem; }
summary { width: fit-content; padding: 0; gap: 0.5rem; font-weight: 400; color: var(--muted-foreground); }
p { max-width: 60rem; margin: 0.5rem 0; }

dl { display: grid; grid-template-columns: repeat(auto-fill, minmax(min(24rem, 100%), 1fr)); gap: 0.5rem 1.5rem; margin: 0.75rem 0; }
dl div { display: grid; grid-template-columns: 6.5rem minmax(0, 1fr); }
dt { color: inherit; font-size: inherit; }
dd { margin: 0; }
