.stack { --gap: .5rem }
p, ul { margin: 0; padding: 0; max-width: none }
b { display: block }

@media print { .damage { display: none } }
