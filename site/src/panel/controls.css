.spending { display: flex; align-items: center; gap: 1rem }
.purse {
  flex: 1;
  display: flex;
  justify-content: space-between;
  margin: 0;
  font-size: 0.85rem;
  white-space: nowrap;
  color: var(--faded-ink);
}
.purse > span { display: flex; align-items: center }
.wand {
  width: 3px;
  height: 20px;
  margin-right: 3px;
  border-radius: 2px;
  background: #7a5a1e;
  rotate: 14deg;
}
.bun {
  width: 15px;
  height: 11px;
  margin-right: 3px;
  border-radius: 9px 9px 4px 4px;
  background: #c9852f;
}
.pillar {
  width: 8px;
  height: 16px;
  margin-right: 3px;
  background: #23335c;
  clip-path: polygon(50% 0, 100% 25%, 100% 100%, 0 100%, 0 25%);
}
.purse i:last-of-type { margin-right: 6px }
.spent { opacity: 0.18 }

/* The purse folds into two lines to make room for the button. */
.purse:not(:only-child) { flex-wrap: wrap; justify-content: start; column-gap: 0.9rem }
.purse:not(:only-child) > :first-child { width: 100% }
.spending button.take-back {
  min-height: 2.75rem;
  padding-inline: 0.8rem;
  font-size: 0.92rem;
  white-space: nowrap;
  color: var(--madder);
  background: none;
  border-radius: 1.4rem;
  box-shadow: inset 0 0 0 1.5px var(--madder);
}

.strikes { display: grid; grid-template-columns: 1fr 1fr; gap: 0.5rem }
/* With its gap, this row covers the big button that it replaces, so a double click makes no move. */
.paces {
  display: grid;
  grid-template-columns: 1fr 1.35fr 1fr 1.35fr;
  gap: 0.35rem;
  min-height: calc(var(--big-height) - 0.5rem);
}
.paces button { gap: 0.15rem; min-width: 0; padding-inline: 0; font-size: 0.92rem; white-space: nowrap }
.nudges { grid-template-columns: repeat(4, 1fr) 1.15fr 1.6fr }
.nudges [aria-pressed="true"], .nudges [aria-pressed="true"]:not(:disabled):hover {
  color: var(--paper);
  background: var(--ink);
}
.setting-out { display: grid; grid-template-columns: 1fr auto; gap: 0.5rem }
.strikes button { flex-direction: column; gap: 0; padding-block: 0.2rem; line-height: 1.15 }
.offer { font-weight: normal }
.strikes small { color: inherit; font-size: 0.72rem; font-weight: normal; opacity: 0.85 }

@media (hover: none) {
  .strikes small { display: none }
}
