.prop { cursor: grab; outline: none }
.rim { fill: none }
.prop.crowded .rim { stroke: var(--bad); stroke-width: 8; stroke-dasharray: 20 12 }
:global(.keyed) .prop:focus-visible .rim { stroke: var(--ink); stroke-width: 10 }

.odd-loop { fill: none; stroke: var(--bad); stroke-width: 20; stroke-linecap: round; pointer-events: none }
.odd-loop .casing { stroke: white; stroke-width: 34 }
