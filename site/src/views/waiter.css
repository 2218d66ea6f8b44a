.waiter { display: grid; gap: 0.4rem; align-content: start; line-height: 1.35 }

h2 {
  display: flex;
  gap: 0.75rem;
  align-items: center;
  margin: 0;
  color: var(--faded);
  font-size: 0.75rem;
  font-weight: 400;
  letter-spacing: 0.18em;
  text-transform: uppercase;
}

h2::before, h2::after { flex: 1; border-top: 1px solid var(--rule); content: "" }
p { margin: 0 }
strong { color: var(--good); font-size: 1.2rem; font-style: italic }
small { display: block; margin-top: 0.25rem; color: var(--faded); font-size: 0.9rem }

.legend { display: flex; flex-wrap: wrap; gap: 0 1.25rem; margin: 0; padding: 0; color: var(--faded) }
.legend li { display: flex; gap: 0.35rem; align-items: center; margin: 0; font-style: italic }
.legend svg { width: auto; height: 1rem; fill: currentColor }
.legend .penciled { height: 1.25rem }

/* There's room for his longest words, so that the close-up below them stays under the finger. */
@media (width < 56rem) {
  .waiter { order: -1; min-height: 7.5rem; border-block-end: 1px solid var(--rule) }
  h2 { display: none }
}

@media (width < 36rem) {
  .remark { font-size: 1rem; line-height: 1.2 }
}
