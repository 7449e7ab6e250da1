.checks { display: grid; gap: .6rem; margin: 0; padding: 0; list-style: none }
li { display: flex; gap: .55rem; margin: 0 }
b { font-weight: 600 }
p { margin: .1rem 0 0; font-size: .85rem; color: var(--muted-foreground) }
.mark { display: grid; flex: none; place-items: center; width: 1.4rem; height: 1.4rem; border-radius: 50%; color: var(--tone); background: var(--tone-soft) }
[data-tone=bad] b, [data-tone=neutral] b { color: var(--tone) }
[data-tone=bad] p { color: var(--foreground) }
