.water-chart { height: 5.5rem; margin-bottom: 1.1rem; }
.power-chart { height: 7.5rem; }

polyline, line { fill: none; stroke: var(--foreground); stroke-width: 1.5; stroke-linejoin: round; }
.needed, .expected { stroke-dasharray: 5 4; }
.too-hot, .too-hot-key { --fill: light-dark(#bd3a2a59, #e0584a80); }
.too-hot, .block { fill: var(--fill); }
.veil { fill: var(--background); opacity: 0.68; }
