.bib {
  display: inline-grid;
  flex: none;
  place-items: center;
  width: 1.75em;
  height: 1.75em;
  border-radius: .5em;
  background: var(--kid);
  color: #fff;
  font-weight: 700;
  line-height: 1;
  print-color-adjust: exact;
}

.bib::before { content: attr(data-initial); text-transform: uppercase }

@media (forced-colors: active) {
  .bib { background: CanvasText; color: Canvas; forced-color-adjust: none }
}
