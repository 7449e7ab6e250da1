th small { display: block; font-weight: 400; white-space: normal }
.figure { line-height: 1.5rem; font-variant-numeric: tabular-nums }
.figure:not([data-side=within]) { color: var(--bad); font-weight: 700 }
.figure small { line-height: 1; display: inline; color: inherit }

.track {
  position: relative;
  display: block;
  height: 5px;
  margin-block: .35rem .2rem;
  border-radius: 3px;
  background: linear-gradient(90deg, var(--accent) 20%, color-mix(in srgb, var(--success-mark) 45%, transparent) 0 80%, var(--accent) 0);
}
.track.unset { background: var(--secondary) }
.needle { position: absolute; top: -3px; width: 4px; height: 11px; margin-left: -2px; border-radius: 2px; background: var(--bad); transition: left .2s }
.needle[data-side=within] { background: var(--foreground) }

@media print { .track { display: none } }
