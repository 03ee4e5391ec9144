.panel { grid-area: panel; display: flex; flex-direction: column; gap: .75rem }

.heading { display: flex; justify-content: space-between; align-items: center; gap: .5rem }
.heading p { margin: 0; font-size: .72rem; font-weight: 600; letter-spacing: .08em; text-transform: uppercase; color: var(--primary-text) }
.heading h2 { margin: 0; font: 700 1.45rem/1.15 var(--font-heading); white-space: pre-wrap; overflow-wrap: anywhere }
.heading button { flex: none; font-size: .85rem }

/* With Rename beside it, the title gets a row of its own. */
.heading:has(:global(#rename)) { display: grid; grid-template-columns: minmax(0, 1fr) auto; row-gap: .25rem }
.heading:has(:global(#rename)) hgroup { display: contents }
.heading:has(:global(#rename)) h2 { grid-area: 2 / 1 }

/* It keeps its height as its words change, so that the list below doesn't jump. */
.advice {
  display: grid;
  align-content: center;
  min-height: 5.4rem;
  margin: 0;
  padding: .6rem .9rem;
  border-radius: var(--radius);
  background: light-dark(#fffaf0, #2b2730);
  font-size: .9rem;
  line-height: 1.4;
}

.advice :global(p) { margin: 0 }
.advice.complaint { background: light-dark(#fde3dc, #4a2226) }

.tools { display: flex; gap: .35rem }
.tools :global(button) { flex: auto; gap: .3rem; padding-inline: .4rem; font-size: .85rem; white-space: nowrap }
.panel :global(button:not(.primary, .plain)) { background: light-dark(#ecdfc4, #37323d) }

.score { display: flex; justify-content: space-around; margin: 0 }
.score div { display: flex; flex-direction: row-reverse; align-items: baseline; gap: .35rem }
.score dd { margin: 0; font: 700 1.4rem var(--font-heading) }
.score dt { font-size: .85rem; font-weight: 400; color: var(--muted-foreground) }
