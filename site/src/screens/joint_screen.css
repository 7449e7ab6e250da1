nav { --gap: .35rem }
.pill { display: inline-flex; align-items: center; gap: .2rem; padding: .25rem .7rem; border-radius: 1rem; color: var(--tone); background: var(--tone-soft); font-weight: 600; text-decoration: none }
.pill[aria-current] { color: var(--background); background: var(--tone) }
.standing :global(.badge) { padding: .4rem .8rem; font-size: 1rem; font-weight: 600 }
