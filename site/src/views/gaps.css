.gap { display: grid; grid-template-columns: minmax(0, 3fr) minmax(0, 2fr); gap: 1rem 2rem; border-color: var(--destructive); background: var(--destructive-soft) }
.what { display: grid; align-content: start; gap: .4rem }
.kind { display: flex; align-items: center; gap: .4rem; color: var(--destructive); font-weight: 700 }
h3 { font-size: 1.2rem; overflow-wrap: anywhere }
ul { display: grid; gap: .15rem; padding-inline-start: 1.2rem }

@media (max-width: 52rem) {
  .gap { grid-template-columns: minmax(0, 1fr) }
}
