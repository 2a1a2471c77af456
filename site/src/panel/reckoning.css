ol, ul { margin: 0; padding: 0; list-style: none }
li, .lives { margin: 0; font-size: 0.92rem; line-height: 1.3 }

.spots li {
  position: relative;
  padding: 0.18rem 0 0.18rem 1.75rem;
  counter-increment: spot;
  animation: fade-in 0.4s backwards;
}
.spots li::before {
  content: counter(spot);
  position: absolute;
  left: 0;
  width: 1.2rem;
  border-radius: 50%;
  box-shadow: inset 0 0 0 1.5px var(--madder);
  font: 700 0.72rem/1.2rem system-ui, sans-serif;
  text-align: center;
}
.spots .remembered::before { color: #fff; background: var(--good); box-shadow: none }
.spots li:not(.remembered) { color: var(--madder) }

.changes li + li { margin-top: 0.25rem }
.changes b { color: var(--madder) }
.changes .returned b { color: var(--good) }
.lost { color: var(--madder) }

@keyframes fade-in {
  from { opacity: 0 }
}
