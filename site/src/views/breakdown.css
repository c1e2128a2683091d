.equation { display: grid; gap: 0.6rem; }
.equation p { margin: 0; font-size: 0.8rem; }
.equation dl { display: flex; flex-wrap: wrap; align-items: end; gap: 0.5rem 0; margin: 0; }

.term { flex: 1 1 auto; position: relative; padding-inline-end: 0.75rem; }
.term + .term { padding-inline-start: 2.25rem; }
.term + .term::before {
  content: "+";
  position: absolute;
  inset: auto auto 0.2rem 0;
  font-size: 1.3rem;
  color: var(--muted-foreground);
}
.term.total { flex-grow: 0; padding-inline-end: 0; }
.term.total::before { content: "="; }
.term dt { font-size: 0.8rem; color: var(--muted-foreground); white-space: nowrap; }
.term dd { margin: 0; font-size: 1.6rem; font-weight: 650; font-variant-numeric: tabular-nums; }
.term small { font-size: 0.85rem; font-weight: 400; color: var(--muted-foreground); }

.meter { display: flex; gap: 1px; height: 0.9rem; border-radius: 4px; overflow: hidden; }
.meter span { background: var(--fill); transition: width var(--glide); }

.waterfall { font-size: 0.85rem; }
.waterfall ul { margin: 0; padding: 0; list-style: none; }
.waterfall h3 {
  display: flex;
  justify-content: space-between;
  margin: 0.6rem 0 0.15rem;
  font: 650 0.85rem var(--font-sans);
  color: var(--ink, inherit);
}
.waterfall h3:first-child { margin-top: 0; }

.step {
  display: grid;
  grid-template-columns: minmax(0, 13.8em) minmax(3rem, 1fr) 3.2em;
  align-items: center;
  gap: 0.5rem;
  min-height: 1.65rem;
  line-height: 1.2;
}
.step.total {
  --fill: var(--foreground);
  margin: 0.5rem 0 0;
  padding-top: 0.4rem;
  border-top: 1px solid var(--border);
  font-weight: 650;
}
.amount { text-align: end; font-variant-numeric: tabular-nums; }

.track { position: relative; height: 1.05rem; }
.bar {
  position: absolute;
  inset-block: 0;
  min-width: 1px;
  border-radius: 2px;
  background: var(--fill);
  transition: left var(--glide), width var(--glide);
}
.bar.negative { background: none; box-shadow: inset 0 0 0 1px var(--fill); }

@media (max-width: 40rem) {
  .equation dl { display: grid; grid-template-columns: 1fr 1fr; }
  .term, .term + .term { padding-inline-start: 1.4rem; }
  .term dd { font-size: 1.3rem; }
  .term.total { grid-column: 1 / -1; }
}
