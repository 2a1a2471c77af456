/* In a short window, the sky is cropped to make room. */
.scene {
  flex: 0 1 auto;
  min-height: 5.5rem;
  width: 100%;
  border: 1px solid var(--rule);
  border-radius: 3px;
}

.sky { fill: #dce9e2 }
.cloud { fill: #fbf8ec }
.far-hills { fill: #bccfb4 }
.near-hills { fill: #c9d49a }
.ground { fill: #aabf78 }
.bun { fill: #c9852f; stroke: var(--ink); stroke-width: 0.4 }

/* The map's pen is too thick at this size. */
.scene { --pen: 0.55 }

.subject { animation: come-into-view 0.25s ease-out }
.onlooker { transition: translate 0.35s, scale 0.35s, opacity 0.35s }
.strayed { translate: -3px -15px; scale: 0.4; opacity: 0.45 }

.beaten { --wand-animation: swing 0.22s 3 }
.beaten .onlooker:not(.strayed) .hop { animation: hop 0.3s 2 }
.thwack {
  fill: var(--madder);
  font-size: 22px;
  font-style: italic;
  font-weight: bold;
  text-anchor: middle;
}

@keyframes come-into-view {
  from { opacity: 0; translate: 10px 0 }
}

@keyframes hop {
  50% { translate: 0 -2.5px }
}

/* Where there's little room, the words come first. */
@media (orientation: portrait), (max-width: 40rem), (max-height: 36rem) {
  .scene { order: 1; max-width: 26rem; align-self: center }
}
