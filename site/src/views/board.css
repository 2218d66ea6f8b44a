.board { display: block; width: 100%; overflow: visible; user-select: none; touch-action: manipulation }

.stud { fill: var(--paper); stroke: var(--faded); stroke-width: 3; transition: fill 200ms, scale 200ms }
.sign { fill: none; stroke: white; stroke-width: 3.5; stroke-linecap: round; stroke-linejoin: round }
.open .stud { scale: 0.8 }
.flat .stud { fill: var(--good); stroke: var(--paper) }
.broken .stud, .jammed .stud { fill: var(--trouble); stroke: var(--paper); scale: 1.3 }

.point { cursor: pointer; outline: none; -webkit-tap-highlight-color: transparent }
.halo { fill: #f3d58366; stroke: #b98a22; stroke-width: 4; opacity: 0; transition: opacity 120ms }
.point:hover .halo { opacity: 0.45 }
.point[aria-pressed="true"] .halo { opacity: 1 }

/* A finger has the whole halo to aim at, but a mouse leaves more of it to the creases. */
.halo.near-mouse { pointer-events: none }
.reach { fill: transparent }

/* On a finished napkin the studs turn to brass, and a ripple runs across them. */
.solved .flat .stud { fill: #b0821c }
.ripple { fill: #f3d58399; stroke: #b0821c; opacity: 0; pointer-events: none }

@media (prefers-reduced-motion: no-preference) {
  .ripple { animation: ripple 1100ms ease-out }
}

@keyframes ripple {
  from { opacity: 1 }
  to { scale: 7 }
}
