/* The napkin is as large as the window's height allows, and never narrower than the card. */
main {
  display: grid;
  grid-template-columns:
    minmax(0, max(28rem, 100dvh - 10rem))
    minmax(22rem, min(clamp(28rem, 52dvh, 36rem), 38vw));
  gap: 0.75rem 2.5rem;
  place-content: start center;
  align-items: start;
  min-height: 100dvh;
  padding: 1.25rem 1.5rem 0.75rem;
  background: none;
}

header {
  display: flex;
  flex-wrap: wrap;
  grid-column: 1 / -1;
  gap: 0.5rem 2rem;
  align-items: center;
  justify-content: space-between;
}

h1 { color: var(--paper); font-size: 2.1rem; font-style: italic; font-weight: 400; line-height: 1.1 }
hgroup p { margin: 0; color: var(--chalk) }

footer {
  display: flex;
  flex-wrap: wrap;
  gap: 0 1rem;
  align-items: center;
  justify-content: space-between;
  padding-inline: 2%;
}

.progress { color: var(--chalk) }

.menu-card {
  display: grid;
  gap: 1rem;
  grid-template-rows: auto 1fr auto;
  align-self: stretch;
  padding: 1.5rem 1.75rem;
  border-radius: 3px;
  outline: 3px double var(--rule);
  outline-offset: -10px;
  background: var(--paper);
  box-shadow: 0 10px 24px #00000066;
  color: var(--ink);
}

/* The card has room for its longest words, so that its buttons don't move as they change. */
@media (width >= 56rem) {
  .menu-card { min-height: min(46rem, 100dvh - 6.6rem) }
}

/* This leaves room for the cutlery. */
@media (width >= 78rem) {
  main { column-gap: clamp(4rem, 9.5dvh, 6vw); padding-inline-start: clamp(4rem, 8.5dvh, 5.5vw) }
}

@media (width >= 56rem) and (height < 52rem) {
  .menu-card { gap: max(0.4rem, 9dvh - 3.75rem); padding: 1rem 1.25rem; font-size: 0.95rem }
}

@media (width < 56rem) {
  main { grid-template-columns: minmax(0, 40rem); padding: 0.75rem 0.5rem }
  header, footer { justify-content: center; text-align: center }
  h1 { font-size: 1.75rem }
  .menu-card { padding: 1.25rem }
}

/* Below the napkin, the buttons and the head waiter come first, so that a trial can be followed
   without scrolling. The buttons are above his words, and so stay put as those change. */
@media (width < 56rem) {
  .menu-card { grid-template-rows: none; gap: 0.5rem; padding-block-start: 1rem }
}

/* On a phone, the words round the napkin close up, to leave room for all that the head waiter says.
   The progress takes two lines beside the napkin's name, and not a row of its own. */
@media (width < 36rem) {
  main { row-gap: 0.25rem; padding-block-start: 0.5rem }
  header { row-gap: 0.25rem }
  hgroup p { font-size: 0.95rem; line-height: 1.25 }
  footer { column-gap: 0.25rem }
  .progress { flex: 1 1 7.5rem; font-size: 0.9rem; line-height: 1.1 }
  .progress span { display: inline-block }
}
