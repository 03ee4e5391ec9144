p { margin: 0 }
.refusal { font-size: .875rem; color: light-dark(#b81424, #ff8f94) }
