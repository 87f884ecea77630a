.panel > header { flex-wrap: wrap; margin-bottom: .5rem }
.legend { display: flex; flex-wrap: wrap; gap: .2rem 1rem; padding: 0; color: var(--muted-foreground); font-size: .8rem; list-style: none }
.legend li { display: flex; align-items: center; gap: .35rem }
.legend i { width: 1.3rem; height: .8rem; border-radius: 3px }
.legend .walk { height: 4px }
.legend :is(.dropped, .collected) { width: .8rem; background: var(--muted-foreground) }
.legend .dropped, .dropped > :global(.bib) { border-radius: 50% }

.more { display: flex; justify-content: space-between; margin-bottom: .5rem }

/* A shadow falls on each edge behind which more of the day is hidden. */
.frame { --names: 8rem; --shade: color-mix(in srgb, var(--foreground) 30%, transparent); position: relative; isolation: isolate }
.has-earlier::before, .has-later::after { content: ""; position: absolute; inset-block: 0; z-index: 1; width: .9rem; pointer-events: none }
.has-earlier::before { left: var(--names); background: linear-gradient(to right, var(--shade), transparent) }
.has-later::after { right: 0; background: linear-gradient(to left, var(--shade), transparent) }

.scroller { overflow-x: auto }
.chart { position: relative; min-width: 50rem }
.lane { display: grid; grid-template-columns: var(--names) 1fr }
.child + .adult { margin-top: .4rem; border-top: 1px solid var(--border); padding-top: .4rem }
.name { position: sticky; left: 0; z-index: 2; display: flex; align-items: center; gap: .5rem; padding-inline-end: .5rem; background: var(--panel); font-size: .9rem; font-weight: 600 }
.name span { overflow: hidden; text-overflow: ellipsis; white-space: nowrap }

.axis { position: relative; height: 1.4rem; color: var(--muted-foreground); font-size: .75rem }
.axis > * { position: absolute; padding-inline-start: .3rem; border-inline-start: 1px solid var(--border); height: 100% }
.track { position: relative; min-height: 2.5rem; background: linear-gradient(90deg, var(--border) 1px, transparent 0) 0 / calc(100% / 9) }
.track > * { position: absolute; top: .3rem; bottom: .3rem }

.bar { display: flex; align-items: center; padding-inline: .6rem; border-radius: 8px; font-size: .82rem; font-weight: 600; white-space: nowrap }
.bar span { overflow: hidden; text-overflow: ellipsis }
.part-morning, .part-afternoon { background: var(--kid); color: #fff }
.part-lunch { border: 2px solid var(--kid); background: var(--panel) }
.handover { border: 2px dashed var(--kid); background: var(--panel) }
.brief { padding-inline: .35rem 0; border: 0; background: none }
.brief::before { content: "→"; margin-inline-end: .25rem }
.arrival { justify-content: end; padding-inline: .15rem .25rem }
.arrival::after { content: "→"; margin-inline-start: .15rem }
.minded { border-radius: 8px; background: var(--kid); opacity: .35 }
.alone { border-color: var(--destructive); color: var(--destructive); background: repeating-linear-gradient(135deg, var(--destructive-soft) 0 6px, var(--panel) 6px 10px); box-shadow: inset 0 0 0 1px var(--destructive) }

.free { border-radius: 8px; background: rgb(46 180 100 / 20%) }
.walk { background: var(--foreground) }
.track .walk { top: calc(50% - 2px); bottom: auto; height: 4px; border-radius: 2px }
.stop { display: flex; align-items: center; font-size: .62rem }
.stop > span { display: flex; margin-inline-end: -.45rem }
.stop :global(.bib) { box-shadow: 0 0 0 1.5px var(--panel) }

.playhead-area { position: absolute; inset: 1.4rem 0 0 var(--names); pointer-events: none }
.playhead { position: absolute; height: 100%; border-inline-start: 2px solid var(--primary); opacity: .6 }

/* High contrast mode would drop the backgrounds. They're kept, in the colors of the theme. */
@media (forced-colors: active) {
  .legend i, .track {
    --kid: CanvasText;
    --foreground: CanvasText;
    --muted-foreground: CanvasText;
    --destructive: CanvasText;
    --border: color-mix(in srgb, CanvasText 25%, Canvas);
    --destructive-soft: var(--border);
    --panel: Canvas;
    color: CanvasText;
    forced-color-adjust: none;
  }

  .part-morning, .part-afternoon { color: Canvas }
  .minded { border: 2px dotted; background: Canvas; opacity: 1 }
  .free { border: 2px solid Highlight; background: none }
}
