@import "stet/look";

/* This is Falu red, the paint of Swedish wooden houses. */
@palette { color: #a8392b; gray: warm }

:root {
  --font-size: 15px;
  --font-heading: "Iowan Old Style", Charter, Georgia, "Liberation Serif", serif;
  --page: light-dark(#f1ece3, #080706);
  --good: light-dark(#26734d, #72c99c);
  --glide: 180ms ease-out;
}

@media (prefers-reduced-motion: reduce) {
  :root { --glide: 0s; }
}

html, body { background: var(--page); }
:root:has(:modal) { overflow: hidden; }

/* Everywhere on the page, warm colors are settings and blues are weather. */
.compressor { --fill: light-dark(#c4bcae, #6b645a); }
.part-overheated_water { --fill: light-dark(#bd3a2a, #e0584a); }
.part-early_backup { --fill: #ea8428; }
.part-tank_boost { --fill: #f1c04e; }
.part-needless_defrost { --fill: light-dark(#8c3f78, #b866a3); }
.part-short_runs { --fill: #ec92a5; }
.part-cold_backup { --fill: light-dark(#285a96, #4c83c8); }
.part-frost_defrost { --fill: #88bde2; }
.part-standby, .part-unexplained, .group-other, .no-setting { --fill: #948d84; }
.group-expected { --fill: light-dark(#dcd5c8, #4a453e); }
.group-settings { --fill: light-dark(#cf5233, #e8714f); --ink: light-dark(#b23f22, #f38f70); }
.group-weather { --fill: light-dark(#3f7cbb, #5b9bdb); --ink: light-dark(#28629f, #86b9ec); }

.swatch::before {
  content: "";
  display: inline-block;
  width: 0.6rem;
  height: 0.6rem;
  margin-inline-end: 0.4rem;
  border-radius: 2px;
  background: var(--fill);
}

.legend {
  display: flex;
  flex-wrap: wrap;
  gap: 0 0.9rem;
  margin: 0;
  font-size: 0.78rem;
  color: var(--muted-foreground);
}
.legend strong { color: var(--foreground); }

.line-key::before {
  content: "";
  display: inline-block;
  width: 1.1rem;
  margin-inline-end: 0.4rem;
  border-top: 2px solid var(--foreground);
  vertical-align: middle;
}
.line-key.dashed::before { border-top-style: dashed; }

.page {
  display: grid;
  grid-template-columns: 21rem minmax(0, 1fr);
  align-items: start;
  gap: 1rem;
  max-width: 92rem;
  margin-inline: auto;
  padding: 1.25rem 1.5rem 3rem;
}

.masthead { grid-column: 1 / -1; }

.results { display: grid; gap: 1rem; min-width: 0; align-content: start; }

.pair { display: grid; grid-template-columns: repeat(auto-fit, minmax(min(24rem, 100%), 1fr)); gap: 1rem; }

.panel {
  display: flex;
  flex-direction: column;
  gap: 0.75rem;
  min-width: 0;
  padding: 1rem 1.25rem;
  border: 1px solid var(--border);
  border-radius: 10px;
  background: var(--background);
}
.panel h2, .panel > h3, .panel hgroup h3 { margin: 0; font: 700 1.25rem / 1.3 var(--font-heading); }
.panel.empty { align-items: center; max-width: none; padding-block: 3rem; }
.panel hgroup p { margin: 0; font-size: 0.85rem; color: var(--muted-foreground); }

/* In one column, the finding comes first, and the brushes are between it and the breakdown. */
@media (max-width: 68rem) {
  .page { grid-template-columns: minmax(0, 1fr); }
  .results { display: contents; }
  .masthead, .results > :first-child { order: -1; }
}

@media (max-width: 40rem) {
  .page { padding: 1rem 0.75rem 2rem; }
  .panel { padding: 0.9rem; }
}
