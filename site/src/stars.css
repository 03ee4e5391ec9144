.stars { display: inline-flex; gap: .1em; color: light-dark(#c4b594, #655e6e) }
.earned { color: light-dark(#b97d00, #f2b632); fill: #f2b632 }
