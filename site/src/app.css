main { max-width: 44rem; margin: 0 auto; padding: 1rem; background: none }
h1 { color: var(--paper); font-size: 2rem; font-style: italic; font-weight: 400 }
hgroup p { color: var(--chalk) }
