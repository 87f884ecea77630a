.panel { display: flex; flex-direction: column }
.note { margin-top: auto; padding-top: 1rem; color: var(--muted-foreground); font-size: .88rem }
.panel > header { margin-bottom: .5rem }
ol { margin: 0; padding: 0; list-style: none }
.pickup { display: flex; flex-wrap: wrap; align-items: center; gap: .3rem .7rem; padding-block: .65rem; border-top: 1px solid var(--border) }
.time { width: 2.9rem; font-size: 1.05rem; font-variant-numeric: tabular-nums }
.who { flex: 1 1 5rem; min-width: 0; overflow-wrap: anywhere }
small { display: block; color: var(--muted-foreground) }
.chooser { width: 9rem; margin-inline-start: auto }
.chooser > :global(button) { width: 100%; height: auto; white-space: normal; overflow-wrap: anywhere }
.open > :global(button) { border-color: var(--destructive); color: var(--destructive); font-weight: 700 }
.option { max-width: 17rem; padding-block: .2rem; white-space: normal }
.passed-over { flex-basis: 100%; color: var(--warning); font-size: .85rem }
