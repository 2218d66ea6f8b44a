.crease { cursor: pointer; outline: none; -webkit-tap-highlight-color: transparent }
.locked { cursor: default }
.click-area { fill: transparent }
.glow, .thread, .pin { pointer-events: none }

.glow {
  stroke: var(--brass);
  stroke-width: 24;
  stroke-linecap: round;
  opacity: 0;
  transition: opacity 120ms;
}

.crease:focus-visible .glow { opacity: 1 }

@media (hover: hover) {
  .crease:not(.locked):hover .glow { opacity: 0.55 }
}

.pin { stroke: var(--paper); stroke-width: 2.5 }
.ridge .pin { fill: var(--ridge) }
.valley .pin { fill: var(--valley) }
