.caveat { margin: 0.2rem 0 0; font-style: italic; color: var(--muted-foreground); }
