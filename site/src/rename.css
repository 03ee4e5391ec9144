#rename { font-size: .85rem }
.renaming { width: 26rem; max-width: calc(100vw - 1rem) }
