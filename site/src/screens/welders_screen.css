.period { min-width: clamp(12rem, 32vw, 32rem) }
.years { position: relative; height: 10px; margin-block: .45rem .35rem; border-radius: 5px; background: var(--secondary) }
.bar { position: absolute; inset-block: 0; border-radius: 5px; background: var(--input); opacity: .5 }
.bar.valid { background: var(--success-mark); opacity: 1 }
.day { position: absolute; inset-block: -5px; width: 2px; margin-left: -1px; background: var(--foreground) }
