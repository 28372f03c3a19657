@import "stet/look";
@palette { color: #e0862c; gray: warm; }

:root { --font-heading: Georgia, "Iowan Old Style", serif; --cream: #fbf0dc; }
html, body { margin: 0; height: 100%; overflow: hidden; background: #1c2614; }
main { color: var(--cream); user-select: none; }
canvas { position: fixed; inset: 0; width: 100%; height: 100%; touch-action: none; cursor: crosshair; }
.notice { position: fixed; margin: 1rem; }

/* Only the buttons take the pointer, so that the yard can be worked right up to the edge. */
.toolbar { position: fixed; inset: auto 1rem 0.6rem; display: flex; gap: 0.3rem 0.6rem; justify-content: end; align-items: center; pointer-events: none; }
.toolbar .segmented { flex: none; }
.toolbar button { pointer-events: auto; }
.toolbar [aria-pressed="true"] { background: var(--primary); color: var(--primary-foreground); }
.spare { min-width: 1.15em; border-radius: 0.6em; font-size: 0.8em; line-height: 1.15; font-weight: 600; text-align: center; color: #10222c; background: #9ed8e0; }
.hint { margin: 0; max-width: 18rem; padding: 0.15rem 0.6rem; border-radius: 0.5rem; font-size: 0.8rem; line-height: 1.25; text-align: center; background: #201a12dd; }
canvas:not(:focus-visible) ~ .toolbar .keys { display: none; }
canvas:focus-visible ~ .toolbar .hint { max-width: 28rem; }
canvas:focus-visible { outline-offset: -3px; }

.readouts { position: fixed; inset: 0 0 auto; display: flex; white-space: nowrap; gap: 0.2rem 1.5rem; align-items: center; padding: 0.45rem 1rem 0.8rem; font-size: 0.85rem; font-variant-numeric: tabular-nums; text-shadow: 0 1px 3px black; background: linear-gradient(#0009, transparent); pointer-events: none; }
.readouts h1 { margin: 0 auto 0 0; font-size: 1.25rem; font-weight: normal; font-style: italic; }
.readouts p { margin: 0; }
.total { min-width: 11rem; text-align: end; }

.trees { display: flex; gap: 0.6rem; min-width: 0; margin: 0; padding: 0; list-style: none; font-size: 0.7rem; pointer-events: auto; }
.trees li { width: 4.2rem; margin: 0; }
.tree-red_maple { --leaf: #e0391e; }
.tree-ginkgo { --leaf: #f8d22e; }
.tree-oak { --leaf: #c87428; }
.tree-birch { --leaf: #f6a81e; }
.tree-sweetgum { --leaf: #d23c44; }
.bar { display: flex; height: 5px; overflow: hidden; border-radius: 3px; }
.bar .hanging { background: var(--cream); }
.bar .in-yard { background: var(--leaf); }
.bar .bagged { background: #6c9c48; }
.gust { display: flex; gap: 0.4rem; align-items: center; min-width: 8.5rem; }
.gust span { display: flex; transition: rotate 1s; }
.gust.soon { color: #ffc44e; font-weight: 600; }

.toasts { --toasts-inset: auto 1rem 4rem auto; }
/* A notice lies over the lawn, so the pointer goes through it, and it has nothing to press. */
.toasts, .toasts * { pointer-events: none; }
.toast button { display: none; }

.ending { position: fixed; inset: 11% 0 auto; width: fit-content; margin: 0 auto; padding: 1rem 2rem 1.2rem; border-radius: 0.8rem; text-align: center; background: #201a12dd; }
/* In a small window the hint lies over the full bags in the lane, which should all show at the end. */
.ending ~ .toolbar .hint { visibility: hidden; }
.ending h2 { margin: 0; font-weight: normal; font-style: italic; }
.ending p { margin: 0.3rem 0 0.8rem; }

@media (max-width: 62rem) {
  .readouts { gap: 0.2rem 0.8rem; justify-content: space-between; padding-top: 0.2rem; }
  .readouts h1 { display: none; }
  .hint { font-size: 0.7rem; }
  .toolbar button { gap: 0.25rem; padding-inline: 0.4rem; font-size: min(0.8rem, 3.5vw); }
}

@media (max-width: 46rem) {
  .readouts { flex-wrap: wrap; font-size: min(0.85rem, 3.7vw); }
  .gust, .total { min-width: 0; }
  .trees { order: 1; width: 100%; }
  .trees li { flex: 1; }
  .toolbar { inset-inline: 0.5rem; }
  /* Only the chosen button shows its name, but a screen reader still gets them all. */
  .toolbar [aria-pressed="false"] .name { position: absolute; width: 1px; height: 1px; overflow: hidden; clip-path: inset(50%); }
  .toolbar button { flex: none; min-width: 2.75rem; }
}

@media (max-width: 640px) {
  .toolbar { flex-direction: column; inset: auto 0.25rem 0.3rem; gap: 0.2rem; }
  .hint { max-width: none; }
  .toasts { --toasts-inset: auto 1rem 5.5rem auto; }
}

/* In a tall window the yard is turned on its side, so the wind's arrow turns with it. */
@media (orientation: portrait) { .gust svg { rotate: 90deg; } }
