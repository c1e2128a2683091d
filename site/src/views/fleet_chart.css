.fleet-chart { flex: 1; min-height: 15rem; }

/* Each home is a line that hangs from a ring, with a dot at its end. */
.drop {
  position: absolute;
  width: 0.75rem;
  min-height: 0;
  padding: 0;
  translate: -50%;
  border-radius: 0;
  background: linear-gradient(var(--fill), var(--fill)) center / 1.5px 100% no-repeat;
  cursor: pointer;
  transition: inset var(--glide);
}

.drop::before, .drop::after, .key::before {
  content: "";
  width: 0.75rem;
  height: 0.75rem;
  box-sizing: border-box;
  border-radius: 50%;
}
.drop::before, .drop::after { position: absolute; left: 0; }
.drop::before { top: -0.375rem; scale: 0.75; }
.drop::after { bottom: -0.375rem; background: var(--fill); box-shadow: 0 0 0 1px var(--background); }
.drop:hover { z-index: 1; }
.drop:hover::after { scale: 1.4; }

.key::before { display: inline-block; margin-inline-end: 0.3rem; vertical-align: -0.1rem; background: #948d84; }
.drop::before, .ring::before { border: 2px solid var(--muted-foreground); background: var(--background); }
