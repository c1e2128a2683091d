.ranking { container-type: inline-size; font-size: 0.92rem; }
.ranking hgroup { flex: 1 1 18rem; }
.ranking > header {
  display: flex;
  flex-wrap: wrap;
  align-items: start;
  justify-content: space-between;
  gap: 0.5rem 1rem;
}

.with-hours :global(td:is(:nth-child(2), :nth-child(3))), .with-hours .address { overflow-wrap: anywhere; }

.home { display: grid; line-height: 1.25; }
.address { font-weight: 650; text-align: start; }
.home small { color: var(--muted-foreground); font-weight: 400; }

.lost { display: grid; grid-template-columns: 2.9em clamp(4.3rem, 15.4cqw, 13.3rem); align-items: center; gap: 0.6rem; }
.amount { font-weight: 650; text-align: end; }

/* The table's own padding and font would push its last column out of sight. */
@media (min-width: 40.01rem) {
  .homes :global(:is(th, td)) { padding-inline: 0.45rem; font-size: 0.9rem; }

  @container (max-width: 50rem) {
    .homes :global(:is(th, td):nth-child(3)) { display: none; }
  }

  /* A file has a column more, and names of any length, so its cells wrap and its bars are shorter. */
  .with-hours :global(:is(th, th *, td)) { white-space: normal; }
  .with-hours :global(td:is(:nth-child(2), :nth-child(3))) { min-width: 7.5rem; }
  .with-hours :global(th button) { height: auto; padding-block: 0.3rem; line-height: 1.15; text-align: start; }
  .with-hours .lost { grid-template-columns: 2.9em clamp(3rem, 11cqw, 13.3rem); }
}

/* On a phone each row is a card, whose first column would otherwise take the whole top line. */
@media (max-width: 40rem) {
  .homes :global(td:first-child) { flex: 0 0 1.4rem; }
  .homes :global(td:nth-child(2)) { flex: 1 0 calc(100% - 3rem); }
}
