.records { display: flex; gap: 0.25rem 1.5rem }
.records div { display: flex; align-items: baseline; gap: 0.5rem }
dt { color: var(--dim); white-space: nowrap }
dd { margin: 0; font-weight: 700; font-variant-numeric: tabular-nums; white-space: nowrap }

/* The look would make these larger than they are with a mouse. */
@media (pointer: coarse) {
  dt { font-size: 0.8125rem }
}

.hint {
  width: fit-content;
  max-width: calc(100% - 1.5rem);
  margin: 0.75rem auto 0;
  padding: 0.5rem 1.1rem;
  border-radius: 1.25rem;
  background: rgb(20 24 27 / 0.82);
  font-size: 1rem;
  text-align: center;
}

.hint strong, .done { color: var(--yellow) }

/* Feet at the end of a line would read as the whole length. */
.length { white-space: nowrap }

.feats { display: grid; gap: 0.7rem; margin: 0; padding: 0 }
.feats li { display: grid; grid-template-columns: auto 1fr; align-items: center; gap: 0.75rem; margin: 0 }
.feats small { display: block; color: var(--dim) }

@media (width < 56rem) {
  .hint { font-size: 0.875rem }
}

@media (height < 30rem) {
  .hint { margin-top: 0.2rem; padding-block: 0.15rem; font-size: 0.8rem }
}
