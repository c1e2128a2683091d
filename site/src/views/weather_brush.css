/* The slider's inner edges point at its values, so the chart is set in by a thumb on each side. */
.weather { padding-inline-start: 0.9rem; }
.chart, .axis { position: relative; margin-inline: 16px; }

.chart {
  display: flex;
  height: 8.5rem;
  margin-top: 0.6rem;
  cursor: crosshair;
  outline: none;
  touch-action: pan-y;
  user-select: none;
}

.level {
  position: absolute;
  inset-inline: 0;
  height: 0;
  border-top: 1px solid var(--border);
  font-size: 0.7rem;
  line-height: 0;
  text-indent: -2rem;
  color: var(--muted-foreground);
}

.band { position: relative; flex: 1; padding-inline: 1px; transition: opacity var(--glide); }
.band.chosen, .band:hover { background: color-mix(in srgb, var(--foreground) 8%, transparent); }
.band.left-out { opacity: 0.25; }

.axis { height: 1.2rem; font-size: 0.7rem; color: var(--muted-foreground); }
.axis span { position: absolute; top: 0.2rem; translate: -50%; }
