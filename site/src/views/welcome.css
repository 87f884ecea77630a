.welcome { display: grid; grid-template-columns: minmax(0, 5fr) minmax(0, 6fr); align-items: center; gap: 2rem; padding: clamp(1.25rem, 3vw, 2.5rem) }
.pitch { display: grid; gap: 1.1rem }
h2 { font-size: clamp(1.6rem, 3vw, 2.2rem); font-weight: 800; letter-spacing: -.03em; line-height: 1.15; outline: none }
p { color: var(--muted-foreground); font-size: 1.05rem }
ul { display: grid; gap: .7rem; margin: 0; padding: 0; list-style: none }
li { display: flex; align-items: center; gap: .75rem }
li :global(svg) { flex: none; box-sizing: content-box; padding: .5rem; border-radius: 10px; background: var(--selected); color: var(--primary-text) }
button { min-height: 2.75rem; padding-inline: 1.25rem }
.skier { font-size: 30px; text-anchor: middle; dominant-baseline: central }

@media (max-width: 52rem) {
  .welcome { grid-template-columns: minmax(0, 1fr) }
}
