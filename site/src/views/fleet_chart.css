.fleet-chart { flex: 1; min-height: 15rem; isolation: isolate; }

/* Each home is a line that hangs from a ring, with a dot at its end. Every dot is above every line and
   ring, so a .drop mustn't get a layer of its own, as it would from a translate or a z-index. */
.drop {
  position: absolute;
  width: 0.75rem;
  min-height: 0;
  padding: 0;
  margin-left: -0.375rem;
  border-radius: 0;
  background: linear-gradient(var(--fill), var(--fill)) center / 1.5px 100% no-repeat;
  cursor: pointer;
  transition: inset var(--glide);
}

.drop::before, .dot, .key::before {
  content: "";
  width: 0.75rem;
  height: 0.75rem;
  box-sizing: border-box;
  border-radius: 50%;
}
.drop::before, .dot { position: absolute; left: 0; }
.drop::before { top: -0.375rem; scale: 0.75; }
.dot { bottom: -0.375rem; z-index: 1; background: var(--fill); box-shadow: 0 0 0 1px var(--background); }

/* A shadow takes no pointer, so a dot that's pointed at grows without taking its neighbor's place. */
.drop:hover .dot { box-shadow: 0 0 0 0.15rem var(--fill); }

.key::before { display: inline-block; margin-inline-end: 0.3rem; vertical-align: -0.1rem; background: #948d84; }
.drop::before, .ring::before { border: 2px solid var(--muted-foreground); background: var(--background); }
