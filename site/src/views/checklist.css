.checklist { display: grid; gap: 0.6rem; margin: 0; padding: 0; list-style: none; line-height: 1.25 }
li { display: flex; gap: 0.6rem; margin: 0 }
small { display: block; color: var(--faded); font-size: 0.95rem; font-style: italic }
.verdict { flex: none; color: var(--faded); font-size: 1.2rem; line-height: 1 }
.holds .verdict { color: var(--good) }
.broken .verdict, .broken small, .trouble { color: var(--trouble) }
.trouble { font-size: 0.95rem; line-height: 1.25 }
