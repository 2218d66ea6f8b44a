.toolbar { display: flex; flex-wrap: wrap; gap: 0.25rem; align-items: center }
.primary { min-width: 7rem; margin-inline-end: auto; font-size: 1.05rem }
