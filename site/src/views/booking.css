h3 { font-size: 1.25rem }
hgroup { min-width: 0; overflow-wrap: anywhere }
.price { font-size: 1.2rem }

.line { display: grid; grid-template-columns: 12rem repeat(5, minmax(0, 1fr)) 5.5rem; align-items: center; gap: .4rem; margin-top: .4rem }
:is(.line, .setting) p { font-weight: 600 }
:is(.line, .setting) small { display: block; color: var(--muted-foreground); font-weight: 400 }
.days { color: var(--muted-foreground); font-size: .85rem; font-weight: 600; text-align: center }

.cell {
  position: relative;
  display: flex;
  align-items: center;
  justify-content: center;
  height: 2.9rem;
  border: 1px solid var(--border);
  border-radius: 10px;
  background: var(--muted);
  color: var(--muted-foreground);
  transition: background .12s;
}

.cell input { position: absolute; inset: 0; z-index: 1; width: 100%; height: 100%; margin: 0; opacity: 0; cursor: pointer }
.cell:hover { border-color: var(--kid) }
.cell:has(:checked) { border-color: var(--kid); background: var(--kid); color: #fff }
.cell:has(:focus-visible) { outline: 2px solid var(--ring); outline-offset: 2px }
.gap { border: 1px dashed var(--warning-mark); background: var(--warning-soft); color: var(--warning); font-size: .8rem; line-height: 1.1; text-align: center }

.lunch-note { display: flex; align-items: center; gap: .5rem; margin-top: 1rem; color: var(--warning) }
.setting { display: flex; flex-wrap: wrap; align-items: center; gap: .5rem 1.5rem; margin-top: 1rem; padding-top: 1rem; border-top: 1px solid var(--border) }
.setting p { flex: 1 1 18rem }
.setting .row { --gap: .4rem 1.1rem }
.setting label { padding-block: .4rem }
.total { padding-inline: 1.5rem; color: var(--muted-foreground); text-align: end }
.total strong { margin-inline-start: .5rem; color: var(--foreground); font-size: 1.6rem }

@media (max-width: 44rem) {
  .line { grid-template-columns: repeat(5, minmax(0, 1fr)) }
  .line p { grid-area: 1 / 1 / 2 / 5 }
  .line button { grid-area: 1 / 5; justify-self: end }
  .days > :first-child { display: none }
}

@media (forced-colors: active) {
  .cell:has(:checked) { border-color: Highlight; background: Highlight; color: HighlightText; forced-color-adjust: none }
}
