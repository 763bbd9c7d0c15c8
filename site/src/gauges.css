.gauge {
  display: grid;
  gap: 0.25rem 0.75rem;
  align-content: start;
}

.reading {
  display: flex;
  justify-content: space-between;
  align-items: baseline;
  margin: 0;
  color: var(--dim);
  font-variant-numeric: tabular-nums;
  white-space: nowrap;
}

strong { color: var(--chalk) }

.reading :first-child strong {
  color: var(--tint);
  font-size: 1.6rem;
  line-height: 1.1;
}

.bar {
  position: relative;
  height: 0.65rem;
  overflow: hidden;
  border-radius: 2px;
  background: var(--slate);
}

.fill { height: 100%; background: var(--tint) }
.notch { position: absolute; top: 0; width: 2px; height: 100%; background: var(--night) }

.marks { --tint: var(--yellow) }

/* There's a tick at each meter, and a short one every 10 cm. */
.marks .bar::after {
  content: "";
  position: absolute;
  inset: 0;
  background:
    linear-gradient(90deg, var(--night) 2px, transparent 0) 0 0 / 20% 100%,
    linear-gradient(90deg, var(--night) 1px, transparent 0) 0 0 / 2% 45% repeat-x;
}

.bend { --tint: var(--red); grid-template-columns: auto 1fr }
.bend.folded { --tint: var(--ice) }

svg {
  grid-row: span 2;
  width: 3.9rem;
  border-radius: 0.4rem;
  background: var(--slate);
}

path { fill: none; stroke: var(--yellow); stroke-width: 4; stroke-linecap: round }
.folded path { stroke: var(--ice) }
