.times { display: grid; gap: .4rem; outline: none }
.times > button { justify-self: start }
h4 { font-size: 1rem; font-weight: 500 }
.time { padding: .6rem .75rem .5rem; border: 1px solid var(--border); border-radius: 12px; background: var(--muted) }
header { display: flex; flex-wrap: wrap; align-items: center; gap: .4rem; margin-bottom: .4rem }
strong { font-variant-numeric: tabular-nums }
.days { display: flex; gap: .25rem }

.days label {
  position: relative;
  display: block;
  width: 2.9rem;
  padding-block: .35rem;
  border-radius: 8px;
  background: var(--accent);
  color: var(--muted-foreground);
  font-size: .85rem;
  text-align: center;
}

.days input { position: absolute; inset: 0; width: 100%; height: 100%; margin: 0; opacity: 0; cursor: pointer }
.days label:has(:checked) { background: var(--primary); color: var(--primary-foreground) }
.days label:has(:focus-visible) { outline: 2px solid var(--ring); outline-offset: 2px }

.new, .new :global(input) { pointer-events: none }

/* The margin is one thumb wide, which lines the hours up with the slider. */
.scale { display: flex; justify-content: space-between; margin-inline: 16px; color: var(--muted-foreground); font-size: .72rem }
.scale span { display: flex; justify-content: center; width: 0 }

/* A narrow slider only has room for every third hour. */
.time { container-type: inline-size }

@container (max-width: 23rem) {
  .scale span:not(:nth-child(3n + 1)) { visibility: hidden }
}

@media (forced-colors: active) {
  .days label { border: 1px solid }
  .days label:has(:checked) { background: Highlight; color: HighlightText; forced-color-adjust: none }

  /* It's two of the browser's sliders, which would each be filled from their own left end. So their
     lines are hidden, and one is drawn behind them that's thick between the thumbs. */
  .hours {
    --ring: CanvasText;
    background:
      linear-gradient(to right, transparent var(--from), Highlight 0 var(--to), transparent 0) center / calc(100% - 32px) 8px no-repeat,
      linear-gradient(CanvasText, CanvasText) center / 100% 2px no-repeat;
    forced-color-adjust: none;
  }

  .hours :global(input) { appearance: none; background: none }
  .hours :global(input)::-webkit-slider-thumb { appearance: none; width: 16px; height: 16px; border-radius: 50%; background: CanvasText }
  .hours :global(input)::-moz-range-thumb { width: 16px; height: 16px; border: 0; border-radius: 50%; background: CanvasText }
}
