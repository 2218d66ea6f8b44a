.help { width: min(40rem, 100vw - 1.5rem); max-width: none; background: var(--paper); color: var(--ink) }
h2 { outline: none; font-size: 1.6rem; font-style: italic; font-weight: 400 }
p, ol, ul { color: inherit; line-height: 1.35 }
.ridge { color: var(--ridge) }
.valley { color: var(--valley) }
