.stamp { margin: .5rem; padding: .4rem 1.2rem .5rem; border: 5px double; border-radius: 8px; color: var(--tone); font-size: .85rem; font-weight: 600; text-align: center; overflow-wrap: anywhere; rotate: -3deg }
.stamp b { display: block; font: 700 1.8rem var(--font-heading); letter-spacing: .08em; font-variant-caps: all-small-caps }
.acceptance { margin: 0; color: var(--tone); font-weight: 600; overflow-wrap: anywhere }
.small-print { max-width: none; font-size: .85rem }

@media print {
  .tools { display: none }
  .trace > header { break-after: avoid }
  .trace > header, .trace :global(.attempt) { break-inside: avoid }
}
