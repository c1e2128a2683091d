.ranking > header {
  display: flex;
  flex-wrap: wrap;
  align-items: start;
  justify-content: space-between;
  gap: 0.5rem 1rem;
}

.home { display: grid; line-height: 1.25; }
.address { font-weight: 650; text-align: start; }
.home small { color: var(--muted-foreground); font-weight: 400; }

.lost { display: grid; grid-template-columns: 2.2em minmax(9rem, 1fr); align-items: center; gap: 0.6rem; }
.amount { font-weight: 650; text-align: end; }
