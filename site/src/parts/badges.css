.badge { color: var(--tone); background: var(--tone-soft) }
.progress { --gap: .4rem }
