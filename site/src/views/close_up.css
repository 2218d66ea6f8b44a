.close-up { display: grid; gap: 0.5rem }
header { display: flex; align-items: center; justify-content: space-between }
h2 { margin: 0; font-size: 1.4rem; font-weight: 400 }

.standing { padding: 0.1rem 0.75rem; border-radius: 1rem; background: var(--linen); font-style: italic }
.standing.flat { background: var(--good); color: white }
.standing.broken, .standing.jammed { background: var(--trouble); color: white }

.figures { display: grid; grid-template-columns: 3fr 2fr; gap: 0.25rem; align-items: center }
.disc { width: 100%; user-select: none; touch-action: manipulation }
.wedge path { fill: var(--linen) }
.narrowest path { fill: #f3d583 }
.rim { fill: none; stroke: var(--rule); stroke-width: 3 }
.hub { fill: var(--paper); stroke: var(--faded); stroke-width: 3 }
text { fill: var(--faded); font-size: 26px; text-anchor: middle; dominant-baseline: central }
.narrowest text { fill: var(--ink); font-weight: 700 }
.key { font-size: 22px; font-style: italic }

.promise {
  display: grid;
  place-items: center;
  aspect-ratio: 1;
  padding: 0.9rem;
  border: 2px dotted var(--rule);
  border-radius: 50%;
  color: var(--faded);
  font-size: 0.9rem;
  font-style: italic;
  line-height: 1.25;
  text-align: center;
}

@media (width >= 56rem) and (height < 52rem) {
  .close-up { gap: 0.25rem }
  .figures { width: min(100%, max(17.5rem, 41dvh)); margin-inline: auto }
  .promise { padding: 0.5rem }
}

/* A high-contrast theme replaces the card behind these numbers, but not the wedges behind the angles. */
@media (forced-colors: active) {
  .key { fill: CanvasText }
}
