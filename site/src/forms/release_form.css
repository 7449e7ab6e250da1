form { display: flex; flex-flow: row wrap; align-items: end; gap: 1rem; max-width: none; padding: 1rem 1.25rem; border-radius: var(--radius); background: var(--success-soft) }
hgroup { flex: 1 1 18rem }
h2 { color: var(--good) }
button { align-self: end }
