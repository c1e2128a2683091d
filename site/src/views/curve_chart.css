.curve-chart { height: 7.25rem; }

.dots { stroke: var(--fill); stroke-width: 5; stroke-linecap: round; opacity: 0.85; }
.curve { fill: none; stroke: var(--foreground); stroke-width: 1.5; stroke-dasharray: 5 4; }
