/* The square is as large as the window allows, with a column beside it or, on a phone, below it. */
main {
  display: grid;
  grid-template: "stage header" auto "stage panel" 1fr / minmax(0, max(100dvh - 2rem, 20rem)) 22rem;
  gap: .75rem 1.75rem;
  justify-content: center;
  padding: 1rem;
}

header { grid-area: header }
h1 { margin: 0; font-size: 1.55rem; line-height: 1.15 }
.panel { grid-area: panel; display: flex; flex-direction: column; gap: .9rem }
.stage { grid-area: stage; position: sticky; top: 1rem; align-self: start }

/* It keeps its height as its words change, so that the list below doesn't jump. */
.advice {
  display: grid;
  align-content: center;
  min-height: 5.4rem;
  margin: 0;
  padding: .6rem .9rem;
  border-radius: var(--radius);
  background: light-dark(#fffaf0, #2b2730);
  font-size: .9rem;
  line-height: 1.4;
}

.advice.complaint { background: light-dark(#fde3dc, #4a2226) }

@media (max-width: 56rem) and (orientation: portrait), (max-width: 40rem) {
  main { grid-template: "header" "stage" "panel" / minmax(0, 44rem); padding: .5rem }
  h1 { font-size: 1.2rem }
  .stage { position: static }
}
