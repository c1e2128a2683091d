.stacked { display: flex; height: 0.6rem; }
.stacked.upright { flex-direction: column-reverse; height: 100%; }
.stacked span { flex: none; background: var(--fill); transition: flex-basis var(--glide); }
