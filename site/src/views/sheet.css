.sheet { --background: #fff; display: grid; grid-template-columns: minmax(0, 1fr); gap: 1.25rem; padding: clamp(1rem, 4vw, 3rem); border-radius: 4px; background: #fff; color: var(--foreground) }
.sheet > header { flex-wrap: wrap; align-items: end; margin: 0; padding-bottom: .75rem; border-bottom: 3px solid var(--foreground) }
.sheet > header h3 { font-size: 1.7rem; letter-spacing: -.02em }
hgroup p { font-size: .75rem; font-weight: 600; letter-spacing: .1em; text-transform: uppercase }

@media print {
  .sheet { display: block; padding: 0 8px; border: 0; box-shadow: none }
  .sheet + .sheet { break-before: page }
  .sheet > :global(*) + :global(*) { margin-top: 1rem }
}
