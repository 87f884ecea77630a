.steps { gap: .25rem; padding: 0; border: 0; box-shadow: none; overflow: visible }

.steps :global([role=tab]) {
  gap: .5rem;
  height: auto;
  margin: 0;
  padding: .45rem .9rem .45rem .5rem;
  border: 0;
  border-radius: 2rem;
  box-shadow: none;
  font-weight: 600;
  outline-offset: 2px;
}

.steps :global([role=tab][aria-selected=true]) { background: var(--primary); color: var(--primary-foreground) }

.mark {
  position: relative;
  display: grid;
  place-items: center;
  width: 1.6rem;
  height: 1.6rem;
  border-radius: 50%;
  background: var(--secondary);
  color: var(--foreground);
  font-size: .85rem;
}

.mark::before { content: attr(data-number) }

.waiting::after {
  content: "";
  position: absolute;
  top: -2px;
  right: -3px;
  width: .65rem;
  height: .65rem;
  border: 2px solid var(--panel);
  border-radius: 50%;
  background: #f08c00;
}

footer { display: flex; gap: 1rem; margin-top: 1.5rem }
footer button { min-height: 2.75rem; padding-inline: 1.25rem }
h2 { font-size: 1.6rem; letter-spacing: -.02em; outline: none }
hgroup p { max-width: 46rem; margin-top: .35rem }

@media (max-width: 44rem) {
  .steps { flex: 1; gap: 0 }
  .steps :global([role=tab]) { flex: 1; flex-direction: column; gap: .15rem; padding: .35rem 0; border-radius: 12px; font-size: .72rem }
}

@media print {
  footer, hgroup { display: none }
}
