.dated { display: grid; grid-template-columns: 1fr auto; gap: .5rem; align-items: end }
fieldset { margin: 0; padding: 0; border: 0 }
.choice { height: 100%; align-items: start; padding: .6rem .8rem; border: 1px solid var(--border); border-radius: var(--radius) }
.choice:has(:checked) { border-color: var(--ring); background: var(--selected) }
.choice small { display: block; color: var(--muted-foreground) }
.alert { margin: 0 }
