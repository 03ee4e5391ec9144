.cord, .knot { pointer-events: none; transition: opacity .2s }
.cord path { fill: none; stroke: var(--troupe); stroke-width: 9; stroke-dasharray: 12 16; stroke-linecap: round }
.cord .edging { stroke: var(--ink); stroke-width: 24; stroke-dasharray: none }
.cord .casing { stroke: white; stroke-width: 17; stroke-dasharray: none }
.faint { opacity: .2 }

.knot circle { fill: #fffaf050; stroke: var(--ink); stroke-width: 4 }
.knot path { fill: none; stroke: white; stroke-width: 4.5; stroke-linecap: round; stroke-linejoin: round }
.knot.touching circle { fill: var(--good); stroke: white }
.knot.overlapping circle { fill: var(--bad); stroke: white }
.knot .bead { fill: var(--troupe); stroke: white }
