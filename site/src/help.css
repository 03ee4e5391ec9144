.help { width: 40rem; max-width: calc(100vw - 1rem); font-size: .92rem }
header { display: flex; justify-content: space-between; align-items: center }
h2, p, ul, figure { margin: 0 }
h3 { margin: .75rem 0 .25rem }
ul { padding-inline-start: 1.1rem }
li + li { margin-top: .3rem }

.examples { margin-block: .75rem; display: grid; grid-template-columns: repeat(3, 1fr); gap: .5rem }
svg { display: block; width: 100%; height: auto; border-radius: 9px; background: #ecdcb9; pointer-events: none }
figcaption { margin-top: .2rem; font-size: .8rem; text-align: center }
