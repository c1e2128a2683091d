.cycle { display: grid; grid-template-columns: minmax(0, 1fr) 18.5rem; gap: 1rem 1.5rem; margin: 0; padding: 0; }

.day { position: relative; height: 0.9rem; margin: 0.4rem 0.9rem 1rem 2.7rem; outline: 1px solid var(--page); outline-offset: -1px; }
.day > * { position: absolute; inset-block: 0; background: var(--fill); }
.logged { --fill: var(--page); }
.hot-water { --fill: #4ba596; }
.this { --fill: var(--foreground); }
.day .this { inset-block: -0.2rem; }

.account { align-self: start; padding: 0.9rem 1rem; border-radius: var(--radius); background: var(--page); font-size: 0.85rem; }
.account h4 { margin: 0; font-size: 1.05rem; }
.account p { margin: 0.2rem 0 0.6rem; }
.account dl { display: grid; gap: 0.3rem; margin: 0; }
.account dl div { display: flex; justify-content: space-between; gap: 0.5rem; }
.account dt { color: inherit; font-size: inherit; font-weight: inherit; }
.account dd { margin: 0; font-variant-numeric: tabular-nums; }
.account .total { padding-top: 0.3rem; border-top: 1px solid var(--muted-foreground); font-weight: 650; }

@media (max-width: 52rem) {
  .cycle { grid-template-columns: minmax(0, 1fr); }
}
