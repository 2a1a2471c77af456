.county { width: min(40rem, 100vw - 2rem); max-width: none }
ul {
  display: grid;
  grid-template-columns: repeat(auto-fill, minmax(min(10rem, 45%), 1fr));
  gap: 0.6rem;
  margin: 0.8rem 0;
  padding: 0;
  list-style: none;
}
li { display: grid; margin: 0 }
a {
  display: grid;
  align-content: start;
  padding: 0.6rem;
  border: 1px solid var(--rule);
  border-radius: var(--radius);
  color: inherit;
  text-align: center;
  text-decoration: none;
  line-height: 1.25;
}
a:hover { background: #efe5c6 }
a[aria-current] { border-color: var(--madder); box-shadow: 0 0 0 1px var(--madder) }
a svg { width: 100% }
small { color: var(--faded-ink) }
footer { display: flex; flex-wrap: wrap; justify-content: flex-end; gap: 0.5rem }

path { stroke: var(--madder); stroke-linejoin: round; stroke-linecap: round }
.ancient-shape { fill: none; stroke-width: 9; stroke-dasharray: 1 22 }
.present-shape { fill: #dfe3b4; fill-opacity: 0.7; fill-rule: evenodd; stroke-width: 11 }
