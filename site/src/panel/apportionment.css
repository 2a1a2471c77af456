.pair { display: grid; grid-template-columns: auto auto; gap: 0.5rem }

.apportionment {
  --row-background: var(--paper);
  margin: 0 -0.4rem;
  border: none;
  background: none;
  font-size: 0.9rem;
}
.apportionment :global(table) { width: 100%; min-width: 0; font-size: inherit }
.apportionment :global(td), .apportionment :global(th) {
  padding: 0.3rem 0.4rem;
  white-space: normal;
  border-color: var(--rule);
}
.apportionment :global(th) { background: var(--paper); white-space: nowrap }

.tag {
  display: block;
  width: 1.6rem;
  border: 1px solid var(--ink);
  border-radius: 3px;
  color: #fff;
  background: var(--ink);
  font: 700 0.75rem/1.1rem system-ui, sans-serif;
  text-align: center;
}
.tag.returned { color: var(--ink); background: none }
.holding-name { display: grid; line-height: 1.2 }
.holding-name small { color: var(--faded-ink) }
.now-in { display: block; color: color-mix(in srgb, var(--tint), black 30%); line-height: 1.2 }
