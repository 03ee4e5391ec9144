.cord, .knot { pointer-events: none; transition: opacity .2s }
.cord path { stroke: var(--troupe); stroke-width: 9; stroke-dasharray: 12 16; stroke-linecap: round }
.faint { opacity: .2 }

.knot circle { fill: #fffaf050; stroke: var(--ink); stroke-width: 4 }
.knot path { fill: none; stroke: white; stroke-width: 4.5; stroke-linecap: round; stroke-linejoin: round }
.knot.touching circle { fill: var(--good); stroke: white }
.knot.overlapping circle { fill: var(--bad); stroke: white }
.knot .bead { fill: var(--troupe); stroke: white }
