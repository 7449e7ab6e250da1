.badge { color: var(--tone); background: var(--tone-soft) }
.progress { --gap: .4rem }
.trail { display: inline-flex; flex-wrap: wrap; align-items: center; gap: .15rem; color: var(--muted-foreground) }
