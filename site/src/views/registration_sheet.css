.child { display: grid; grid-template-columns: minmax(0, 1fr); gap: .6rem; break-inside: avoid }
.child > header { display: flex; flex-wrap: wrap; align-items: center; gap: .6rem }
h4 { font-size: 1.25rem; overflow-wrap: anywhere }
.companion { overflow-wrap: anywhere }
dl { display: grid; grid-template-columns: max-content minmax(0, 1fr); gap: .1rem 1.25rem }
dt, dd { margin: 0; font-size: .93rem; font-weight: 400; overflow-wrap: anywhere }
dt { color: var(--muted-foreground) }
.child :global(table) { table-layout: fixed }
.child :global(th:first-child) { width: 5.5rem }
.child :global(:is(td, th)) { height: auto; padding: .3rem .35rem; font-size: .85rem; white-space: normal }
footer { display: grid; gap: .5rem; break-inside: avoid }
.sum { font-size: 1.2rem }
.signing { display: grid; grid-template-columns: 2fr 1fr; gap: 2rem; margin-top: 2.5rem }
.signing span { padding-top: .25rem; border-top: 1px solid; color: var(--muted-foreground); font-size: .8rem }

/* This is the width at which the data table turns its rows into cards. */
@media screen and (max-width: 48rem) {
  .entry { display: grid; grid-template-columns: 6.75rem minmax(0, 1fr); gap: .5rem; overflow-wrap: anywhere }
  .child :global(td) { padding-block: 0 }
  .child :global(td:has(> .wide-only:only-child)) { display: none }
}

@media print {
  .child :global(:is(td, th)) { padding-block: .15rem }
}
