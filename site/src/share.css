.share { display: grid; grid-template-columns: minmax(0, 1fr) auto; column-gap: .35rem; font-size: .85rem }
input { text-overflow: ellipsis }
button { font-size: inherit }
p { grid-column: 1 / -1; margin: 0; color: var(--muted-foreground) }
p:not(:empty) { margin-top: .25rem }
