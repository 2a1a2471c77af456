.sum { display: grid; grid-template-columns: repeat(3, 1fr); gap: 1.2rem; margin: 0; text-align: center }
.sum div { position: relative; display: flex; flex-direction: column-reverse }
.sum div + div::before { content: "×"; position: absolute; left: -0.9rem; top: 0.3rem; color: var(--faded-ink) }
.sum div:last-child::before { content: "=" }
.sum dd { margin: 0; font-size: 1.45rem; line-height: 1.2; color: var(--rating, var(--ink)) }
.sum div:last-child dd { font-weight: bold }
.sum dt { font-size: 0.82rem; font-weight: normal; color: var(--faded-ink) }

.purse { display: flex; justify-content: space-between; margin: 0; font-size: 0.9rem; color: var(--faded-ink) }
.purse > span { display: flex; align-items: center }
.wand { width: 3px; height: 20px; margin-right: 6px; border-radius: 2px; background: #7a5a1e; rotate: 14deg }
.bun { width: 17px; height: 12px; margin-right: 5px; border-radius: 9px 9px 4px 4px; background: #c9852f }
.spent { opacity: 0.18 }

.strikes { display: grid; grid-template-columns: 1fr 1fr; gap: 0.5rem }
.paces { display: grid; grid-template-columns: 1fr 1.2fr 1fr; gap: 0.5rem }
