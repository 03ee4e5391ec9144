.ring { cursor: grab; outline: none; opacity: 1 }
.ring.tied { cursor: pointer }
:global(.keyed) .ring:focus-visible .floor { stroke: var(--ink); stroke-width: 10 }
.reach { fill: none; stroke: var(--troupe); opacity: .27 }
.floor { fill: color-mix(in srgb, var(--troupe) 42%, #fffaf0); fill-opacity: .88; stroke: var(--troupe); stroke-width: 4 }
.crowded .floor { fill-opacity: .6; stroke: var(--bad); stroke-width: 8; stroke-dasharray: 20 12 }
.giver .floor { fill: color-mix(in srgb, var(--troupe) 75%, white); stroke: var(--ink); stroke-width: 10 }
.lifted { opacity: .2 }

.ribbon { stroke: var(--troupe); stroke-width: 7 }
.place:nth-child(even) .ribbon { stroke: var(--linen) }
.maypole { fill: var(--linen); stroke: var(--troupe); stroke-width: 7; stroke-dasharray: 1.4 .6 }

.label { fill: var(--ink); text-anchor: middle; font-weight: 700; pointer-events: none }
.count { font: 700 54px var(--font-heading) }
.name { font-size: 22px }

.halo { fill: none; stroke: color-mix(in srgb, var(--troupe, var(--ink)) 80%, black); stroke-width: 12; pointer-events: none }
.halo .edging { stroke: white; stroke-width: 24 }

.chalk { pointer-events: none }
.chalk circle { fill: none; stroke: color-mix(in srgb, var(--troupe) 65%, black); stroke-width: 9; stroke-dasharray: 0 19; stroke-linecap: round }
.chalk rect { fill: color-mix(in srgb, var(--troupe) 60%, black) }
.chalk text { fill: white; font-size: 29px; font-weight: 700; text-anchor: middle }

.arms { fill: none; stroke: var(--linen); stroke-width: 10; stroke-linecap: round }
.hand { fill: #cf9260 }
.skirt { fill: var(--troupe); stroke: color-mix(in srgb, var(--troupe) 60%, black); stroke-width: 3 }
.hem { fill: none; stroke: var(--linen); stroke-width: 4; stroke-dasharray: 0 1; stroke-linecap: round }
.shoulders { fill: var(--linen) }
.face { fill: var(--skin) }
.hair { fill: var(--hair) }
.look-0 { --skin: #f0c39b; --hair: #5b3820 }
.look-1 { --skin: #8d5a38; --hair: #1f1a1a }
.look-2 { --skin: #f6d2b4; --hair: #d9a441 }
.look-3 { --skin: #c88f5f; --hair: #30221c }
.look-4 { --skin: #f3c9a6; --hair: #a8481f }

@media (prefers-reduced-motion: no-preference) {
  .reach, .floor { transition: r .25s }
  .place { transition: rotate .25s }
  .stand { transition: translate .25s; animation: arrive .25s }
}

@keyframes arrive { from { scale: 0 } }
