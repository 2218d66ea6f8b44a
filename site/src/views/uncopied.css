.uncopied { background: var(--paper); color: var(--ink) }
p { color: inherit; line-height: 1.35 }
textarea { width: 100%; word-break: break-all }
