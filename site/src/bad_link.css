.bad-link { display: grid; justify-items: center; gap: .75rem; padding: 4rem 1rem; text-align: center }
h2, p { margin: 0 }
.last { font: 700 1.1rem var(--font-heading); white-space: pre-wrap; overflow-wrap: anywhere }
