form { padding: 1rem; border-radius: var(--radius); background: var(--muted) }
h4 { margin: 0; font: 700 1.15rem var(--font-heading) }
.verdict { display: grid; grid-template-columns: 1fr 1fr; gap: .5rem; align-self: end }
.verdict label { width: auto; padding: .5rem .8rem; border: 1px solid var(--input); border-radius: var(--radius); background: var(--card); font-weight: 600 }
.verdict label:has(:checked) { border-color: var(--tone); color: var(--tone); background: var(--tone-soft) }

@media print { .offer { display: none } }
