.rehearsal { display: grid; grid-template-columns: minmax(0, 1fr); align-content: start; gap: .75rem; padding: 1rem }
.controls { display: flex; align-items: center; gap: .75rem }
.controls button { flex: none; width: 7.5rem }
.controls input { flex: 1; min-width: 0 }
.clock { width: 3.6rem; font-size: 1.3rem; font-variant-numeric: tabular-nums; text-align: end }
.narration { padding: 0; font-size: .9rem; list-style: none; overflow-wrap: anywhere }
