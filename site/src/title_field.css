.inline { display: flex; align-items: center; gap: .6rem }
.inline input { flex: 1; min-width: 0 }
.inline small { font: 400 .8rem var(--font-sans); color: var(--muted-foreground) }
