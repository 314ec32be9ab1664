.head { max-width: 16rem }
.chart { --reach: .875rem; --line: 2px solid light-dark(#cdbf9f, #5c523c); overflow-x: auto; position: relative }
ul { display: grid; margin: 0; padding: 0; list-style: none }
li { position: relative; display: flex; align-items: center; margin: 0 }

.household {
  flex: none; width: 16rem; margin-block: .375rem; padding: .375rem; font-size: .9rem;
  border: 1px solid var(--border); border-radius: var(--radius); background: var(--card);
}
.tag { display: flex; align-items: center; justify-content: space-between; gap: .25rem; padding: .25rem; border-radius: var(--radius) }
.you { background: var(--gold-wash); box-shadow: inset 0 0 0 1px var(--gold) }
.late :global(.avatar) { filter: grayscale(1) }
.other-parents { display: block; padding-inline: .25rem }
.married { display: flex; align-items: center; gap: .5rem; padding-inline: .25rem; font-size: .72rem; color: var(--muted-foreground) }
.married::after { content: ""; flex: 1; border-top: 1px solid var(--border) }

/* A stem leaves the parents, a spine runs past their children, and a twig reaches each child. */
li > ul { position: relative; padding-inline-start: var(--reach) }
li li { padding-inline-start: var(--reach) }
li > ul::before, li li::before { content: ""; position: absolute; inset-inline-start: 0; top: calc(var(--joint, 50%) - 1px); width: var(--reach); border-top: var(--line) }
li li::after { content: ""; position: absolute; inset-inline-start: 0; inset-block: 0; border-inline-start: var(--line) }
li li:last-child::after { bottom: calc(100% - var(--joint, 50%)) }

@media (min-width: 50rem) {
  li li:first-child::after { top: 50% }
}

/* On a phone, the generations are indented under one another. */
@media not (min-width: 50rem) {
  .chart { --joint: 2rem; --reach: .75rem }
  li { display: block }
  li > ul::before { content: none }
  .household { width: auto; min-width: 13rem }
}
