svg { max-width: 26rem }
.plate { fill: var(--steel); stroke: var(--line) }
.old-metal { fill: var(--steel-edge); stroke: var(--line) }
text { font-size: 14px; text-anchor: middle; dominant-baseline: central }
.thickness { fill: var(--line) }
.bead path { fill: var(--tone); stroke: var(--paper); stroke-width: 1.5; stroke-linejoin: round }
.bead text { fill: var(--paper); font-weight: 700 }
.bead[data-tone=neutral] path { fill: var(--paper); stroke: var(--line); stroke-width: 1; stroke-dasharray: 3 3 }
.bead[data-tone=neutral] text { fill: var(--line) }
