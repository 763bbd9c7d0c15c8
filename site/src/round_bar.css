.round {
  display: flex;
  flex-wrap: wrap;
  place-content: center;
  align-items: center;
  gap: 0 1.5rem;
  height: var(--round-bar-height);
  padding-inline: 0.75rem;
  background: rgb(20 24 27 / 0.9);
  white-space: nowrap;
}

h2, dl, dd, p { margin: 0 }
h2 { color: var(--pink); font-size: 1.1rem }
h2 small { margin-right: 0.25rem; color: var(--dim); font-size: 0.875rem; font-weight: 400 }

dl { display: flex; gap: 1rem }
dl div { display: flex; align-items: baseline; gap: 0.4rem }
dt { color: var(--dim) }
dd { min-width: 3.1em; font-size: 1.1rem; font-weight: 700; font-variant-numeric: tabular-nums }

/* The look would make these larger than they are with a mouse. */
@media (pointer: coarse) {
  dt { font-size: 0.8125rem }
}

/* Its place is kept, so that nothing shifts when it shows. */
.penalty { width: 3rem }
.penalty strong { display: block; text-align: center; border-radius: 0.4rem; background: var(--red); color: var(--night); font-size: 1rem }

.finished { box-shadow: inset 0 -2px var(--yellow) }
.finished h2, .finished dl div:last-child dd { color: var(--yellow) }

button { height: 1.5rem; min-height: 0; pointer-events: auto }

@media (width < 44rem) {
  .round { column-gap: 0.5rem }
  dl { gap: 0.5rem }
  h2, dd { font-size: 1rem }
}

@media (width < 44rem) and (height >= 30rem) {
  .round { justify-content: space-between }
  h2 { flex-basis: 100% }
  .finished h2 { flex-basis: auto }
  .finished dl { order: 1; flex-basis: 100%; justify-content: space-between }
  .finished dd { min-width: 0 }
}
