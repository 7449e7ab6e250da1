.web { fill: var(--steel); stroke: var(--line) }
.plate { fill: var(--steel-edge); stroke: var(--line) }
.hole { fill: var(--paper); stroke: var(--line) }
.center-line { stroke: var(--line); stroke-dasharray: 22 5 3 5; opacity: .35 }
.dimension { stroke: var(--line); opacity: .6 }
.length { fill: var(--line); font-size: 18px; text-anchor: middle }

.weld, .sign { fill: none; stroke-linecap: round; stroke-linejoin: round }
.weld { stroke: var(--tone); stroke-width: 5 }
.sign { stroke: var(--paper); stroke-width: 2.6 }
.leader { stroke: var(--tone); stroke-width: 1.5 }
.label rect { fill: var(--tone); stroke: var(--tone); stroke-width: 1.5 }
.label text { fill: var(--paper); font-size: 22px; font-weight: 700; text-anchor: middle }

[data-tone=neutral] .weld { stroke-dasharray: 1 8; stroke-width: 3 }
[data-tone=neutral] .label rect { fill: var(--paper) }
[data-tone=neutral] .label text { fill: var(--tone) }
[data-tone=neutral] .sign { stroke: var(--tone) }

a { text-decoration: none; outline: none }
a:is(:hover, :focus-visible) .label rect { stroke: white; stroke-width: 4 }
