.toolbar { display: flex; flex-wrap: wrap; gap: 0.25rem; align-items: center }
.primary { min-width: 7rem; margin-inline-end: auto; font-size: 1.05rem }
.trial { display: flex; flex-basis: 100%; gap: 0.25rem; margin-block-end: 0.15rem }
.trial button { flex: auto; padding-inline: 0.25rem; border: 1px solid var(--rule); background: var(--linen) }
.trial button:enabled:hover { background: var(--rule) }

@media (width < 56rem) {
  .toolbar { order: -2 }
}
