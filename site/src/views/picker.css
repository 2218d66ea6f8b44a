.kind { display: grid; justify-items: center; font-size: 1.05rem; line-height: 1.2 }
.kind small { color: var(--chalk); font-size: 0.8rem }
.stepper { display: flex; align-items: center; color: var(--paper) }
.napkin-name { min-width: 8rem; font-style: italic; text-align: center }

/* A high-contrast theme puts its highlight behind the chosen size, and leaves the words to us. */
@media (forced-colors: active) {
  :global([aria-selected="true"]) .kind { color: HighlightText }
  .kind small { color: inherit }
}
