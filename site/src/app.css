main {
  max-width: 72rem;
  margin-inline: auto;
  padding: 0 clamp(.75rem, 3vw, 2rem) 4rem;
}

.toolbar {
  position: sticky;
  top: .5rem;
  z-index: 5;
  display: flex;
  align-items: center;
  gap: .25rem;
  margin-block: -.5rem 1.5rem;
  padding: .4rem;
  border: 1px solid var(--border);
  border-radius: 2rem;
  background: var(--panel);
  box-shadow: var(--lift);
}

@media (max-width: 44rem) {
  .toolbar { border-radius: 16px }
}

@media print {
  main { padding: 0 }
  .toolbar { display: none }
}
