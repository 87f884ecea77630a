.day { display: grid; grid-template-columns: 8.5rem minmax(0, 1fr); gap: .4rem 1rem; padding-block: .75rem; border-bottom: 1px solid var(--border); break-inside: avoid }
.day:first-child { padding-top: 0 }
h4 { font-size: 1.05rem }
ol { display: grid; gap: .35rem; padding: 0; list-style: none }
li { display: flex; align-items: center; gap: .6rem; overflow-wrap: anywhere }
.stop strong { flex: none; width: 2.8rem; font-variant-numeric: tabular-nums }
.stop :global(.bib) { font-size: .8rem }
.leg { padding-inline-start: 3.6rem; color: var(--muted-foreground); font-size: .88rem }
footer { display: grid; gap: .25rem; overflow-wrap: anywhere; break-inside: avoid }

@media screen and (max-width: 40rem) {
  .day { grid-template-columns: minmax(0, 1fr) }
}
