.body { display: grid; grid-template-columns: minmax(0, 5fr) minmax(0, 6fr); align-items: start; gap: 1.25rem 2.5rem }
.contact { display: grid; grid-template-columns: repeat(auto-fit, minmax(10rem, 1fr)); gap: .75rem 1rem }
h4 { margin-bottom: .4rem; font-size: 1rem; font-weight: 500 }
.hint { margin-top: .5rem; color: var(--warning) }
.contact .hint { grid-column: 1 / -1; margin-top: 0 }

/* Otherwise groups of Arabic digits would run from right to left. */
[type=tel] { direction: ltr; unicode-bidi: bidi-override }

.approval {
  display: flex;
  align-items: center;
  gap: .5rem;
  padding: .4rem .75rem .4rem .6rem;
  border: 1px solid var(--border);
  border-radius: 12px;
  color: var(--muted-foreground);
  cursor: pointer;
  overflow-wrap: anywhere;
}

.approval input { margin: 0 }
.approval:has(:checked) { border-color: var(--kid); box-shadow: inset 0 0 0 1px var(--kid); color: var(--foreground) }
.approval:not(:has(:checked)) :global(.bib) { opacity: .4 }
.order { display: grid; gap: .75rem }

@media (max-width: 52rem) {
  .body { grid-template-columns: minmax(0, 1fr) }
}
