.refusal { margin: 0; font-size: .875rem; color: light-dark(#b81424, #ff8f94) }
