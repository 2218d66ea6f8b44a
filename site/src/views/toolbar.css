.toolbar { display: flex; flex-wrap: wrap; gap: 0.25rem; align-items: center }
.primary { min-width: 7rem; font-size: 1.05rem }
.trial { display: flex; flex-basis: 100%; gap: 0.25rem; margin-block-end: 0.15rem }
.trial button { flex: auto; padding-inline: 0.25rem; border: 1px solid var(--rule); background: var(--linen) }
.trial button:enabled:hover { background: var(--rule) }

/* These get narrower before they'd take another row, which would push the head waiter off a phone. */
.tools { display: flex; flex: 1 1 7.5rem; gap: 0 0.25rem; justify-content: end; min-width: 0 }
.tools button { flex: 0 1 auto; min-width: 0 }

@media (pointer: coarse), (width < 22rem) {
  .tools { gap: 0 }
}

@media (width < 56rem) {
  .toolbar { order: -2 }
}
