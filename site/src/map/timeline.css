.timeline {
  display: flex;
  align-items: center;
  gap: 0.75rem;
  height: var(--timeline-height);
  padding-top: 0.6rem;
  color: #cfd3bd;
}
p {
  flex: none;
  width: 8.5rem;
  margin: 0;
  font-size: 0.88rem;
  font-style: italic;
  line-height: 1.25;
}
ol {
  flex: 1;
  display: grid;
  grid-template-columns: repeat(9, 1fr);
  gap: 3px;
  margin: 0;
  padding: 0;
  list-style: none;
}
li { margin: 0; border-radius: 3px; background: #ffffff0d }
li > * {
  display: grid;
  gap: 0;
  justify-content: center;
  width: 100%;
  padding: 0.35rem 0 0.25rem;
  color: inherit;
  text-align: center;
  line-height: 1.2;
}
li button { border-radius: 3px; box-shadow: inset 0 0 0 1px #ffffff38; cursor: pointer }
li button:hover { background: #ffffff1f }
li span { font-size: 0.8rem }
li b, li i { font-size: 1.25rem }
li b { color: var(--paper) }
li[aria-current] { background: var(--paper) }
li[aria-current] * { color: var(--ink) }

@media (orientation: portrait), (max-width: 62rem), (max-height: 32rem) {
  .timeline {
    flex-direction: column-reverse;
    align-items: stretch;
    gap: 0.15rem;
    padding: 0.3rem 0.3rem 0.2rem;
  }
  p { width: auto; font-size: 0.75rem; text-align: center }
  li > * { padding-block: 0.15rem }
  li span { font-size: 0.7rem }
  li b, li i { font-size: 1rem }
}
