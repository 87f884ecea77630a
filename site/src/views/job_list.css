.panel { display: flex; flex-direction: column }
.note { margin-top: auto; padding-top: 1rem; color: var(--muted-foreground); font-size: .88rem }
.panel > header { margin-bottom: .5rem }
ol { margin: 0; padding: 0; list-style: none }
li { display: flex; flex-wrap: wrap; align-items: center; gap: .3rem .7rem; padding-block: .65rem; border-top: 1px solid var(--border) }
.time { width: 2.9rem; font-size: 1.05rem; font-variant-numeric: tabular-nums }

/* Where less than this would be left beside the menu, the menu goes below. */
.who { flex: 1 1 min(11rem, 100% - 6.5rem); min-width: 0; overflow-wrap: anywhere }
.who > strong { margin-inline-end: .4rem }
small { display: block; color: var(--muted-foreground) }
.chooser { width: 9rem; margin-inline-start: auto }
.chooser > :global(button) { width: 100%; height: auto; white-space: normal; overflow-wrap: anywhere }
.open > :global(button) { border-color: var(--destructive); color: var(--destructive); font-weight: 700 }
.option { max-width: 17rem; padding-block: .2rem; white-space: normal }
.unplanned { display: flex; align-items: center; gap: .7rem; padding-block: .65rem; border-top: 1px solid var(--border); color: var(--muted-foreground); overflow-wrap: anywhere }
.passed-over { flex-basis: 100%; color: var(--warning); font-size: .85rem }
