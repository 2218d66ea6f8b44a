/* The napkin is as large as the window's height allows, and the card stands beside it. */
main {
  display: grid;
  grid-template-columns: minmax(0, max(28rem, 100dvh - 10rem)) minmax(22rem, 27rem);
  gap: 0.75rem 2.5rem;
  place-content: center;
  align-items: start;
  min-height: 100dvh;
  padding: 0.75rem 1.5rem;
  background: none;
}

header {
  display: flex;
  flex-wrap: wrap;
  grid-column: 1 / -1;
  gap: 0.5rem 2rem;
  align-items: center;
  justify-content: space-between;
}

h1 { color: var(--paper); font-size: 2.1rem; font-style: italic; font-weight: 400; line-height: 1.1 }
hgroup p { margin: 0; color: var(--chalk) }

footer {
  display: flex;
  flex-wrap: wrap;
  gap: 0 1rem;
  align-items: center;
  justify-content: space-between;
  padding-inline: 2%;
}

.progress { color: var(--chalk) }

.menu-card {
  display: grid;
  gap: 1rem;
  grid-template-rows: auto 1fr auto;
  align-self: stretch;
  padding: 1.5rem 1.75rem;
  border-radius: 3px;
  outline: 3px double var(--rule);
  outline-offset: -10px;
  background: var(--paper);
  box-shadow: 0 10px 24px #00000066;
  color: var(--ink);
}

@media (width < 56rem) {
  main { grid-template-columns: minmax(0, 40rem); align-content: start; padding: 0.75rem 0.5rem }
  header, footer { justify-content: center; text-align: center }
  h1 { font-size: 1.75rem }
  .menu-card { padding: 1.25rem }
}
