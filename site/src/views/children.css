.body { display: grid; grid-template-columns: minmax(0, 1fr) 17.5rem; align-items: start; gap: 1.5rem 2rem }
.fields { display: grid; gap: 1.5rem }
.details { display: grid; grid-template-columns: repeat(auto-fit, minmax(11rem, 1fr)); gap: .75rem 1rem }

@media (max-width: 52rem) {
  .body { grid-template-columns: minmax(0, 1fr) }
}
