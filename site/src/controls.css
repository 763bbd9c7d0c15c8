.controls {
  grid-column: 1 / -1;
  display: flex;
  flex-wrap: wrap;
  gap: 0.5rem;
}

button {
  flex: 1 1 6.5rem;
  min-height: 2.9rem;
  padding-inline: 0.5rem;
  border: 0;
  background: var(--slate);
  box-shadow: inset 0 -3px rgb(0 0 0 / 0.3);
  color: var(--chalk);
  font-weight: 700;
  white-space: nowrap;
  touch-action: none;
  user-select: none;
  -webkit-user-select: none;
}

button:hover { filter: brightness(1.15) }
button:active, button.held { box-shadow: none; translate: 0 2px }

.feed { flex-grow: 3; background: var(--yellow); color: #1c1a14 }
.release { flex-grow: 3; background: #d8392a; color: white }

label {
  flex: 1 1 6.5rem;
  gap: 0;
  align-content: center;
  min-width: 0;
  padding-inline: 0.4rem;
  color: var(--dim);
  font-variant-numeric: tabular-nums;
  text-align: center;
}

input { width: 100%; min-height: 0 }

@media (height < 30rem) {
  button, label { flex-basis: 4rem; min-height: 2.4rem }
}

/* For a finger, a button keeps the 38.9 pixels of height that the look's larger words would give it.
   2.4rem is only 38.4. */
@media (height < 30rem) and (pointer: coarse) {
  button { min-height: 2.45rem }
}
