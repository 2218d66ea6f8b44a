.crease { cursor: pointer; outline: none; -webkit-tap-highlight-color: transparent }
.locked { cursor: default }
.click-area { fill: transparent }
.glow, .thread, .pin, .sleeve, .blot { pointer-events: none }

.glow {
  stroke: var(--brass);
  stroke-width: 24;
  stroke-linecap: round;
  opacity: 0;
  transition: opacity 120ms;
}

.crease:focus-visible .glow { opacity: 1 }

@media (hover: hover) {
  .crease:not(.locked):hover .glow { opacity: 0.55 }
}

.pin { stroke: var(--paper); stroke-width: 2.5 }
.ridge .pin { fill: var(--ridge) }
.valley .pin { fill: var(--valley) }

.sleeve { fill: white; stroke: var(--ink); stroke-width: 3 }
.blot { fill: var(--ink); stroke: white; stroke-width: 2.5 }

.hinted .glow { stroke: #f0b429; stroke-width: 30; opacity: 0.9 }

@media (prefers-reduced-motion: no-preference) {
  .hinted .glow { animation: beckon 700ms ease-in-out 6 alternate }
}

@keyframes beckon {
  to { opacity: 0.35 }
}

/* A sleeve would hide the usual glow. */
.crease:has(.sleeve) .glow { stroke-width: 44 }
