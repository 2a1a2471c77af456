figure { margin: 0; text-align: center }
ul { display: grid; grid-template-columns: repeat(5, 1fr); margin: 0; padding: 0; list-style: none }
li { display: grid; justify-items: center; margin: 0; font-size: 0.9rem; line-height: 1.2 }
svg { width: 2.4rem }
figcaption { margin-top: 0.15rem; font-size: 0.85rem; font-style: italic; color: var(--faded-ink) }

@media (max-width: 40rem) {
  svg { width: 1.9rem }
  li { font-size: 0.85rem; line-height: 1.1 }
}
