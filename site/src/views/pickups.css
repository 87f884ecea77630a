.step { outline: none }
.days { display: grid; grid-template-columns: repeat(5, minmax(0, 1fr)); gap: .6rem; padding: 0; border: 0; box-shadow: none; overflow: visible }

.days :global([role=tab]) {
  display: grid;
  align-content: start;
  justify-items: center;
  gap: .15rem;
  height: auto;
  margin: 0;
  padding: .7rem .25rem;
  border: 1px solid var(--border);
  border-radius: 14px;
  background: var(--panel);
  box-shadow: none;
  color: var(--foreground);
}

.days :global([role=tab][aria-selected=true]) { border-color: var(--primary); box-shadow: 0 0 0 2px var(--primary), var(--lift) }
strong { font-size: 1.1rem }
.state, .tight { display: flex; align-items: center; gap: .3rem; font-size: .85rem }
.tight { color: var(--muted-foreground); font-weight: 400; white-space: normal }
.tight > :global(svg) { color: var(--warning) }
.side-by-side { display: grid; grid-template-columns: minmax(0, 5fr) minmax(0, 6fr); gap: 1.25rem }

@media (max-width: 58rem) {
  .side-by-side { grid-template-columns: minmax(0, 1fr) }
}

@media (max-width: 44rem) {
  .days { gap: .3rem }
  strong { font-size: .9rem }
  .state, .tight { flex-direction: column; gap: 0; font-size: .75rem }
}

@media (forced-colors: active) {
  .days :global([role=tab][aria-selected=true]) { background: Highlight; color: HighlightText }
  .state, .tight > :global(svg) { color: inherit }
  .days :global([role=tab]) { outline-offset: 3px }
}
