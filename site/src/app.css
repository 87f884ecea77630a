main {
  max-width: 72rem;
  margin-inline: auto;
  padding: 0 clamp(.75rem, 3vw, 2rem) 4rem;
}

main > .alert { margin-bottom: 1rem }

.toolbar {
  position: sticky;
  top: .5rem;
  z-index: 5;
  display: flex;
  align-items: center;
  gap: .25rem;
  margin-block: -.5rem 1.5rem;
  padding: .4rem;
  border: 1px solid var(--border);
  border-radius: 2rem;
  background: var(--panel);
  box-shadow: var(--lift);
}

.tools { display: flex }
.tools button { border-radius: 2rem }

/* On a phone the steps need the whole bar, so the tools go above it, and scroll away. */
@media (max-width: 54rem) {
  .toolbar { border-radius: 16px }
  .tools { position: absolute; right: 0; bottom: calc(100% + .6rem); border-radius: 2rem; background: var(--panel) }
}

@media print {
  main { padding: 0 }
  .toolbar, main > .alert { display: none }
}
