/* The square is as large as the window allows, with a column beside it or, on a phone, below it. */
main {
  display: grid;
  grid-template: "stage header" auto "stage panel" 1fr / minmax(0, max(100dvh - 2rem, 20rem)) 22rem;
  gap: .75rem 1.75rem;
  justify-content: center;
  padding: 1rem;
}

header { grid-area: header; display: flex; align-items: center; border-bottom: 1px solid #8b755655 }
header button { background: none }
h1 { flex: 1; margin: 0; font-size: 1.15rem; line-height: 1.15 }
.stage { grid-area: stage; position: sticky; top: 1rem; align-self: start }
main.bare { grid-template: "header" "message" / minmax(0, 44rem) }

@media (max-width: 56rem) and (orientation: portrait), (max-width: 40rem) {
  main { grid-template: "header" "stage" "panel" / minmax(0, 44rem); padding: .5rem }
  header { border: 0 }
  .stage { position: static }
}
