.actions { display: flex; flex-wrap: wrap; align-items: center; justify-content: space-between; gap: .75rem }
.actions .primary { min-height: 2.75rem; padding-inline: 1.25rem }
.segmented { display: flex; flex-wrap: wrap; max-width: 100%; height: auto }
.segmented button { flex: 1 0 auto; max-width: 100%; overflow: hidden }
.sheets { display: grid; grid-template-columns: minmax(0, 54rem); justify-content: center; gap: 1.5rem; padding: clamp(.4rem, 3vw, 2rem); border-radius: 16px; background: var(--accent) }
.todos { margin: 0; padding: .5rem; list-style: none }
.todos li + li { border-top: 1px solid var(--border) }
.todos button { display: flex; align-items: center; gap: .75rem; width: 100%; padding: .85rem 1rem; border-radius: 10px; text-align: start }
.todos button:hover { background: var(--selected) }
.todos span { flex: 1; overflow-wrap: anywhere }

@media print {
  .actions, .unsettled { display: none }
  .step, .sheets { display: block; padding: 0; background: none }
}
