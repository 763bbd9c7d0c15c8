@import "stet/look";

@palette { color: #ffc914; gray: cool }

:root {
  --yellow: #ffc914;
  --red: #ff6a4d;
  --ice: #9fe6ff;
  --pink: #ff5fc8;
  --round-bar-height: 0rem;
  --night: #14181b;
  --slate: #283036;
  --chalk: #f1efe6;
  --dim: #a3aeb4;
  --font-sans: "Helvetica Neue", Helvetica, Arial, sans-serif;
}

main {
  display: grid;
  grid-template: auto minmax(10rem, 1fr) auto / minmax(0, 1fr);
  min-height: 100dvh;
  background: var(--night);
  color: var(--chalk);
}

/* On a touch screen the look has larger words and buttons. Only the buttons' height is kept, and
   the header's and the dock's padding give way to that, so whatever fits with a mouse fits too. */
@media (pointer: coarse) {
  main { font-size: 0.875rem }
}

/* The header */

main > header {
  display: flex;
  flex-wrap: wrap;
  align-items: center;
  gap: 0.25rem;
  padding: 0.5rem 1rem 0.5rem 0;
}

/* The title is a length of tape, with its ticks and its hook. */
h1 {
  margin: 0 auto 0 0;
  padding: 0.6rem 1rem 0.25rem 1.25rem;
  border-right: 5px solid #cfd6d9;
  background:
    repeating-linear-gradient(90deg, #1c1a14 0 1px, transparent 1px 40px) top / 100% 9px no-repeat,
    repeating-linear-gradient(90deg, #1c1a14 0 1px, transparent 1px 8px) top / 100% 5px no-repeat,
    var(--yellow);
  color: #1c1a14;
  font-size: 1.2rem;
  font-weight: 800;
  white-space: nowrap;
}

header > .records { margin: 0 1rem }

/* Its width is fixed, so that Quit is just where Odd jobs was. */
.odd-jobs { width: 6.75rem; border: 1px solid; background: none; color: var(--pink); font-weight: 700 }

/* It stands in for an icon, so it's as wide as one. */
.unit { width: 1rem; font-size: 1rem; font-weight: 700; line-height: 1 }
[aria-pressed="true"] > .unit { color: var(--yellow) }

@media (width < 68rem) {
  header > .records { order: 1; flex-basis: 100%; justify-content: space-between; margin: 0 0 0 0.75rem }
}

@media (width < 44rem) {
  main > header { gap: 0.25rem 0; padding-right: 0.75rem }
  main > header > button { width: auto; min-width: 0; padding-inline: 0.35rem }
  main > header > .odd-jobs { order: 2; width: 6.25rem; margin-left: 0.75rem }
  header > .records { flex: 1 0 calc(100% - 8rem); column-gap: 0.5rem }
  header > .records > div { flex-direction: column; gap: 0; font-size: 0.8rem; line-height: 1.25 }
  /* The title shrinks to leave 14.75rem for its own padding and the buttons beside it. */
  h1 { padding-inline: 0.75rem 0.5rem; font-size: clamp(0.7rem, min(3.7vw, (100vw - 14.75rem) / 10.6), 1.2rem) }
}

@media (height < 30rem) {
  header > .records { display: none }
}

@media (pointer: coarse) {
  main > header { row-gap: 0; padding-block: 0.2rem }

  /* These widen into whatever their row has to spare. */
  main > header > .icon { flex: 1 1 1.7rem; min-width: 0; max-width: 2.75rem; padding-inline: 0 }
  #feats { flex-grow: 1; max-width: 4rem }
}

/* The room */

.stage { position: relative }

canvas {
  position: absolute;
  width: 100%;
  height: 100%;
  touch-action: none;
  cursor: grab;
}

canvas.dragging { cursor: grabbing }

/* The round's bar and the hint lie over the room, so that they don't resize it as they come and go. */
#overlay { position: absolute; inset: 0 0 auto; pointer-events: none }
main:has(.round) { --round-bar-height: 2.5rem }

/* There's room for a hint of two lines, so that the camera holds still as the hint changes. */
@media (width < 44rem) and (height >= 30rem) {
  main:has(.round) { --round-bar-height: 3.5rem }
  #overlay { min-height: 7.75rem }
}

@media (height < 30rem) {
  main:has(.round) { --round-bar-height: 1.75rem }
}

/* The messages */

/* They go over the room, and so clear of the header and the dock. */
.toasts { --toasts-inset: calc(var(--toasts-top) + var(--round-bar-height)) 1rem auto auto }
.toast { border-color: var(--yellow); color: var(--yellow); font-weight: 700 }

/* Under a round's bar they have less room, and a target to keep clear of. */
main:has(.round) .toast { width: fit-content; margin-left: auto; padding-block: 0.2rem }

@media (pointer: coarse) {
  .toast button { min-height: 1.75rem; margin-block: -1px }
}

/* How far down the window they start, to be under the hint or over it. Every window is in just one
   of these four, which follow the header's layouts. */
@media (height >= 30rem) and (width >= 68rem) {
  .toasts { --under-hint: 7rem }
}

@media (height >= 30rem) and (44rem <= width < 68rem) {
  .toasts { --under-hint: 8.5rem }
}

@media (height >= 30rem) and (width < 44rem) {
  .toasts { --under-hint: 10.25rem; --over-hint: 5.75rem }
}

@media (height < 30rem) {
  .toasts { --under-hint: 4.75rem; --over-hint: 3rem }
}

/* They go under the hint, except where the room is too low for both. That's in a small window, and
   on a phone that's small or is showing its browser's bars, either way round. */
.toasts { --toasts-top: var(--under-hint) }

@media (height < 30rem) and (width < 44rem),
  (pointer: coarse) and (height < 30rem) and (width < 50rem),
  (pointer: coarse) and (height < 22rem),
  (pointer: coarse) and (height < 39rem) and (22.5rem <= width < 44rem) {
  .toasts { --toasts-top: var(--over-hint) }
}

/* The dock */

.dock {
  display: grid;
  grid-template-columns: 3fr 2fr;
  gap: 0.75rem 2.5rem;
  width: min(100%, 80rem);
  margin: 0 auto;
  padding: 0.7rem 1.25rem 0.9rem;
}

@media (width < 44rem) {
  .dock { grid-template-columns: 1fr; gap: 0.6rem; padding-inline: 0.75rem }
}

@media (pointer: coarse) {
  .dock { row-gap: 0.4rem; padding-block: 0.35rem 0.5rem }
}

/* The dialogs */

dialog p { color: var(--dim) }
dl.shortcuts { display: grid; grid-template-columns: 1fr 1fr; column-gap: 1.5rem }
dl.shortcuts > div { padding-block: 0.1rem }
dialog .records { flex-wrap: wrap; margin-top: 1rem; padding-top: 0.75rem; border-top: 1px solid var(--slate) }
