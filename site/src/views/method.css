dl { margin: 0; font-size: 0.88rem; }
dt { color: inherit; font-size: inherit; font-weight: 650; }
dd { margin: 0 0 0.6rem; color: var(--muted-foreground); }

.curves { display: grid; grid-template-columns: 1fr 1fr; align-content: start; gap: 0.5rem; }
.curves > p { grid-column: 1 / -1; }
.curves .sheet-chart { height: 14rem; margin-inline: 2.2rem 2.4rem; }

polyline { fill: none; stroke: var(--foreground); stroke-width: 1.5; }
.water { position: absolute; left: calc(100% + 0.25rem); translate: 0 -50%; font-size: 0.72rem; }
