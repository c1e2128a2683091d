.plot { position: relative; margin: 0.5rem 0.9rem 0.5rem 2.7rem; }
.plot:has(.across) { margin-bottom: 1.4rem; }

.up, .across {
  position: absolute;
  font-size: 0.72rem;
  line-height: 1;
  white-space: nowrap;
  color: var(--muted-foreground);
}
.up { inset-inline: 0; border-top: 1px solid var(--border); }
.up span { position: absolute; right: calc(100% + 0.4rem); translate: 0 -50%; }
.across { top: calc(100% + 0.4rem); translate: -50%; }

svg { position: absolute; inset: 0; width: 100%; height: 100%; overflow: visible; }
svg :global(*) { vector-effect: non-scaling-stroke; }
