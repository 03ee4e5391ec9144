/* Only the dances scroll, so that Close and Random encore stay in sight. */
.chooser { display: flex; flex-direction: column; width: 58rem; max-width: calc(100vw - 1rem) }
.dances { overflow-y: auto; margin: -.25rem; padding: .25rem /* Room for a tile's focus ring. */ }
header, footer { display: flex; justify-content: space-between; align-items: center; gap: 1rem }
footer { margin-top: 1rem }
footer p { flex: 1 12rem; margin: 0; font-size: .875rem; color: var(--muted-foreground) }
header { gap: .5rem; margin-bottom: .5rem }
header button { flex: none }
h2 { flex: 1; margin: 0 }
h3 { margin: 1rem 0 .5rem }

ol {
  display: grid;
  grid-template-columns: repeat(auto-fill, minmax(8rem, 1fr));
  gap: .5rem;
  margin: 0;
  padding: 0;
  list-style: none;
}

.encores { grid-template-columns: repeat(auto-fill, minmax(4.25rem, 1fr)) }
li { margin: 0 }
.tile { display: grid; justify-items: center; gap: .25rem; width: 100%; padding: .4rem; border-radius: 14px }
.tile:hover { background: var(--muted) }
.tile[aria-current=true] { box-shadow: inset 0 0 0 2px var(--primary) }
.title { font-size: .8rem; font-weight: 600 }
.homemade .tile { height: 100%; align-content: space-between }
.homemade .title { text-align: center; white-space: pre-wrap; overflow-wrap: anywhere }

svg { width: 100%; height: auto; border-radius: 9px; background: #ecdcb9 }
svg.danced { background: #2c2452 }
.landmark { fill: #9c8a6b; opacity: .55 }
.outline { fill: color-mix(in srgb, var(--troupe) 42%, #fffaf0); stroke: var(--troupe); stroke-width: 26 }
