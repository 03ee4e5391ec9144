/* The square is as large as the window allows, with a column beside it or, on a phone, below it. */
main {
  display: grid;
  grid-template: "stage header" auto "stage panel" 1fr / minmax(0, max(100dvh - 2rem, 20rem)) 22rem;
  gap: .75rem 1.75rem;
  justify-content: center;
  padding: 1rem;
}

header { grid-area: header }
h1 { margin: 0; font-size: 1.55rem; line-height: 1.15 }
.stage { grid-area: stage; position: sticky; top: 1rem; align-self: start }

@media (max-width: 56rem) and (orientation: portrait), (max-width: 40rem) {
  main { grid-template: "header" "stage" "panel" / minmax(0, 44rem); padding: .5rem }
  h1 { font-size: 1.2rem }
  .stage { position: static }
}
