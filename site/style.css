@import "stet/look";

@palette { color: #a3332a; gray: warm }

:root {
  --ink: #33291c;
  --faded-ink: #6a5b43;
  --paper: #f8f1dc;
  --rule: #d5c7a0;
  --madder: #a3332a;
  --desk: #243029;
  --good: #3c6b34;
  --fair: #8a6210;
  --font-sans: "Iowan Old Style", "Palatino Linotype", Palatino, "Book Antiqua", Georgia, "Liberation Serif", serif;
  --font-heading: var(--font-sans);
  --font-size: 16px;
  --radius: 5px;
  --big-height: 3rem;
}

/* Each parish has its own colour, on the map and in the text. */
.in-home { --tint: #c04a38 }
.in-north_west { --tint: #3f76a8 }
.in-north_east { --tint: #c08a1c }
.in-south_east { --tint: #3d8a68 }
.in-south_west { --tint: #80599f }

/* So has each child, with a direction to wander off in. */
.child-farm { --smock: #4c8a3c; --wander: -26px 24px }
.child-forge { --smock: #c2452f; --wander: 28px -20px }
.child-dairy { --smock: #e0ad2c; --wander: 24px 28px }
.child-dreamer { --smock: #8a62b0; --wander: -30px -18px }
.child-rover { --smock: #2f86b8; --wander: 4px -36px }

.good { --rating: var(--good) }
.fair { --rating: var(--fair) }
.poor { --rating: var(--madder) }

/* The map lies on a desk, with the parish book open beside it. */
main {
  --timeline-height: 4.25rem;
  --year-height: 0rem;
  --map-height: calc(100dvh - var(--year-height) - var(--timeline-height) - 2rem);
  display: grid;
  grid-template-columns: minmax(0, calc(var(--map-height) * 1.25)) 23rem;
  justify-content: center;
  gap: 1rem;
  height: 100dvh;
  padding: 1rem;
  color: var(--ink);
  background: radial-gradient(at 35% 40%, #36473c, var(--desk) 75%);
}
main:has(.cartouche) { --year-height: clamp(1.4rem, 4dvh, 2rem) }

.desk { align-self: center }

.sheet {
  position: relative;
  border: 7px solid var(--paper);
  outline: 1px solid var(--ink);
  outline-offset: -7px;
  border-radius: 3px;
  background: var(--paper);
  box-shadow: 0 6px 24px #0008;
  user-select: none;
  touch-action: manipulation;
}
.map { display: block; width: 100% }
.sheet .zoomable-buttons { inset: auto 0.5rem 8.5% auto }
.sheet .overlay { position: absolute; inset: 0; pointer-events: none; will-change: transform }

/* A label gives way to whatever is beneath it. Even the header's can fall on the map. */
.label { pointer-events: none }

.book {
  display: flex;
  flex-direction: column;
  min-height: 0;
  border-radius: 3px;
  background: var(--paper);
  box-shadow: 0 6px 24px #0008;
}
.book > header {
  display: flex;
  align-items: center;
  padding: 0.6rem 0.6rem 0.6rem 1.1rem;
  border-bottom: 3px double var(--rule);
}
.book h1 {
  flex: 1;
  margin: 0;
  font-size: 1.3rem;
  font-style: italic;
  font-weight: 600;
  letter-spacing: 0;
  white-space: nowrap;
}
.book h2 { margin: 0; font-size: 1.45rem; line-height: 1.15; letter-spacing: 0 }
.book h3 {
  margin: 0.3rem 0 0;
  font-size: 0.78rem;
  letter-spacing: 0.1em;
  text-transform: uppercase;
  color: var(--faded-ink);
}
.book p { margin: 0 }
.book > footer {
  display: grid;
  gap: 0.5rem;
  padding: 0.75rem 1.1rem 1rem;
  border-top: 1px solid var(--rule);
  background: inherit;
}
button { touch-action: manipulation }
footer button:not(.primary) {
  color: var(--ink);
  background: #ebe0bf;
  box-shadow: inset 0 0 0 1px var(--rule);
}
footer button:not(.primary, :disabled):hover { background: #e2d4aa }
.book .big { min-height: var(--big-height); font-size: 1.1rem }

.leaf {
  flex: 1;
  display: flex;
  flex-direction: column;
  gap: 0.65rem;
  padding: 0.9rem 1.1rem;
  overflow-y: auto;
  line-height: 1.38;
}
:where(.leaf > *) { flex: none }

.children { margin: 0; padding: 0; list-style: none; font-size: 0.95rem }
.children li {
  display: flex;
  align-items: baseline;
  gap: 0.45rem;
  margin: 0;
  padding: 0.16rem 0;
  border-top: 1px dotted var(--rule);
}
.children li::before {
  content: "";
  flex: none;
  width: 0.7rem;
  height: 0.7rem;
  border: 2px solid var(--smock);
  border-radius: 50%;
  background: var(--smock);
}
.children .away { color: var(--faded-ink); font-style: italic }
.children .away::before { background: none }
.children .away b { font-weight: normal }
.children .chance { margin-left: auto }

dialog { color: var(--ink); background: var(--paper) }
dialog > header { display: flex; align-items: center; justify-content: space-between }
dialog h2 { margin: 0; font-size: 1.45rem; letter-spacing: 0 }

/* On a phone or an upright tablet, the map goes between the book's header and its page. */
@media (orientation: portrait), (max-width: 40rem) {
  main {
    --timeline-height: auto;
    display: flex;
    flex-direction: column;
    justify-content: start;
    gap: 0;
    height: auto;
    min-height: 100dvh;
    padding: 0;
    background: var(--paper);
  }

  .book { display: contents }
  .book > header { order: -1; padding-block: 0.15rem; border: none }
  .book > footer { position: sticky; bottom: 0; z-index: 2; padding-block: 0.5rem 0.7rem }
  .desk { align-self: stretch; background: var(--desk) }
  .sheet { border: none; border-radius: 0; outline: none; box-shadow: none }
  .leaf { overflow: visible }

  /* The years make way for all that a stone would do. */
  main:has(.picker) .timeline { display: none }
}

@media (max-height: 32rem) {
  :root { --big-height: 2.4rem }
  .book > header { padding-block: 0.1rem }
  .book > footer { padding-block: 0.3rem 0.5rem }
}

@media (prefers-reduced-motion: reduce) {
  main * { animation: none !important; transition: none !important }
}
