.sum {
  display: grid;
  grid-template-columns: repeat(3, 1fr);
  gap: 1.2rem;
  margin: 0;
  text-align: center;
}
.sum div { position: relative; display: flex; flex-direction: column-reverse }
.sum div + div::before {
  content: "×";
  position: absolute;
  left: -0.9rem;
  top: 0.3rem;
  color: var(--faded-ink);
}
.sum div:last-child::before { content: "=" }
.sum dd { margin: 0; font-size: 1.45rem; line-height: 1.2; color: var(--rating, var(--ink)) }
.sum div:last-child dd { font-weight: bold }
.sum dt { font-size: 0.82rem; font-weight: normal; color: var(--faded-ink) }

.hint { font-size: 0.92rem; font-style: italic; color: var(--faded-ink) }
.forecast { font-size: 0.95rem }
.warning-text { color: var(--madder) }

.choosing { display: flex; align-items: baseline; justify-content: space-between; white-space: nowrap }
.choosing span { font-size: 0.9rem; color: var(--faded-ink) }

/* It stays on the page while it's empty, so that a screen reader hears it fill. */
.objections:not(:has(p)) { position: absolute }

/* On a phone, the first page has to fit between the map and the buttons, as do the five children. */
@media (max-width: 40rem) {
  .leaf { gap: 0.35rem; padding-top: 0.55rem }
  .children li { padding-block: 0.1rem }
  .opening { font-size: 0.92rem; line-height: 1.27 }
}
