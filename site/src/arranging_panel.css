.tally { margin: 0; font: 400 .8rem var(--font-sans); color: var(--muted-foreground) }
.supplies .tally { margin-top: .2rem; text-align: center }

/* It keeps its height as the selection changes, so that the buttons below don't jump. */
.editor { display: grid; min-height: 6.4rem; outline: none }
.controls { display: grid; grid-template-columns: 1fr auto; align-items: center; gap: .35rem }
.controls strong { font: 700 1.15rem var(--font-heading) }
.controls button { font-size: .85rem }
.controls label { padding-block: .4rem }
.stepper { display: flex; align-items: center }
.stepper span { width: 5.8rem; text-align: center; font-variant-numeric: tabular-nums }

section { font-size: .875rem }
h3 { display: flex; justify-content: space-between; align-items: baseline; margin: 0 0 .25rem; font-size: 1.1rem }
ul { margin: 0; padding: 0; list-style: none }
li { margin: 0 }
.rules li { display: flex; gap: .45rem; padding: .1rem 0 }
.rules span { color: light-dark(#17703d, #6fd49a) }
.broken span, .reason { margin: 0; color: light-dark(#b81424, #ff8f94) }
.pairs { display: grid; grid-template-columns: repeat(auto-fill, minmax(6.8rem, 1fr)) }
