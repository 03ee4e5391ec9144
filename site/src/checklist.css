section { --ok: light-dark(#17703d, #6fd49a); --wrong: light-dark(#b81424, #ff8f94); font-size: .875rem }
h3 { display: flex; justify-content: space-between; align-items: baseline; margin: 0 0 .25rem; font-size: 1.1rem }
.tally { font: 400 .875rem var(--font-sans); color: var(--muted-foreground) }
ul { margin: 0; padding: 0; list-style: none }
li { display: flex; align-items: center; margin: 0; padding: .1rem 0 }
.links li { margin-inline: -.35rem; padding: 0 }
.links button { display: flex; flex: 1; align-items: center; gap: 0; min-width: 0; min-height: 0; padding: .1rem .35rem; border-radius: 6px; font: inherit; text-align: start }
.picked button { background: light-dark(#fffaf0, #37323d); box-shadow: inset 0 0 0 1.5px var(--foreground) }
.picked .names { font-weight: 700 }
@media (pointer: coarse) { .links button { padding-block: .4rem } }

.swatch { flex: none; width: .85rem; height: .85rem; border: 3px solid var(--troupe); border-radius: 50% }
.names { flex: 1; margin-inline: .5rem; white-space: nowrap }
.state { width: 6.6rem; text-align: end; white-space: nowrap; font-variant-numeric: tabular-nums }
.links .touching { --tone: var(--ok) }
.links .overlapping { --tone: var(--wrong) }
.links .apart { --tone: var(--foreground) }
.state { color: var(--tone) }

.gauge { width: 4.8rem; min-width: 0 }
.gauge path { stroke: var(--muted-foreground); stroke-width: 1.5; opacity: .5 }
.gauge rect { fill: var(--ok); opacity: .3 }
.gauge circle { fill: var(--tone) }

.tolerance { margin: .35rem 0; font-size: .8rem; color: var(--muted-foreground) }
.troubles li { gap: .45rem; color: var(--wrong) }
