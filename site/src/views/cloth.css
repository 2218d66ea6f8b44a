.linen { fill: var(--linen) }
.shadow { fill: #0000000b }
.weave { fill: none; stroke: #6b55300f; stroke-width: 1.5 }
.hem { fill: none; stroke: #8d774f66; stroke-width: 2; stroke-dasharray: 7 5 }
.grid { fill: none; stroke: #6b553014; stroke-width: 1.5 }
text { fill: var(--chalk); font-size: 24px; text-anchor: middle; dominant-baseline: central }
.facet { transition: fill 450ms }

@media (width < 36rem) {
  text { font-size: 32px }
}

/* A high-contrast theme replaces the tablecloth, but no color in an SVG. */
@media (forced-colors: active) {
  text { fill: CanvasText }
}
