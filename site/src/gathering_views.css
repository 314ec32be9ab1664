.gathering { display: flex; align-items: center; gap: 1rem; padding: .875rem; border-radius: var(--radius); background: var(--background) }
.gathering > div { display: grid; gap: .125rem }
.leaf {
  flex: none; display: grid; width: 3.5rem; overflow: hidden; text-align: center;
  border: 1px solid var(--border); border-radius: var(--radius); background: var(--card);
}
.leaf > :first-child { background: #b3261e; color: white; font-size: .75rem; font-weight: 700; text-transform: uppercase }
.leaf > :last-child { font: 700 1.6rem/1.4 var(--font-heading) }

/* On a phone it would otherwise be under a whole page of news. */
@media not (min-width: 56rem) {
  .coming-up:has(a) { order: -1 }
}
