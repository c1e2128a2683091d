.verdict {
  display: flex;
  flex-wrap: wrap;
  align-items: center;
  gap: 0.5rem 1rem;
  padding: 0.9rem 1.25rem;
  border: 1px solid color-mix(in srgb, var(--fill) 55%, transparent);
  border-radius: 10px;
  background: color-mix(in srgb, var(--fill) 13%, var(--background));
}
.verdict > :global(svg) { width: 1.8rem; height: 1.8rem; color: color-mix(in srgb, var(--fill) 75%, var(--foreground)); }
.verdict > div { flex: 1 1 14rem; }
.verdict h3 { margin: 0; font: 700 1.3rem / 1.3 var(--font-heading); }
.verdict p { margin: 0; }

.cost { display: grid; font-size: 0.85rem; line-height: 1.3; }
.cost strong { font-size: 1.4rem; }
