header { display: flex; align-items: baseline; justify-content: space-between; gap: 1rem; margin-bottom: .4rem }
h4 { font-size: 1.05rem; overflow-wrap: anywhere }
header button { flex: none }

.question {
  display: flex;
  flex-wrap: wrap;
  align-items: center;
  justify-content: space-between;
  gap: .4rem 1rem;
  padding: .5rem .6rem;
  border-top: 1px solid var(--border);
}

.question p { flex: 1 1 15rem; font-weight: 550 }
.question small { display: block; color: var(--muted-foreground); font-weight: 400 }
.queried { background: var(--warning-soft); box-shadow: inset 3px 0 var(--warning-mark) }

.answers { display: flex; gap: 2px; padding: 3px; border-radius: 10px; background: var(--secondary) }

.answers label {
  position: relative;
  display: block;
  min-width: 3.25rem;
  padding: .4rem .7rem;
  border-radius: 8px;
  text-align: center;
  cursor: pointer;
}

.answers input { position: absolute; inset: 0; width: 100%; height: 100%; margin: 0; opacity: 0; cursor: pointer }
.answers label:hover { background: var(--accent) }
.answers label:has(:checked) { background: var(--foreground); color: var(--background) }
.answers .answer-yes:has(:checked) { background: var(--primary); color: var(--primary-foreground) }
.answers label:has(:focus-visible) { outline: 2px solid var(--ring); outline-offset: 2px }

.query {
  display: grid;
  gap: .6rem;
  margin-top: .75rem;
  padding: 1rem;
  border: 1px solid var(--warning-mark);
  border-radius: 12px;
  background: var(--warning-soft);
}

.query h4 { display: flex; align-items: center; gap: .5rem; color: var(--warning) }
.query button { height: auto; border: 1px solid var(--warning-mark); background: var(--panel); white-space: normal }

@media (forced-colors: active) {
  .answers label { border: 1px solid }
  .answers label:has(:checked) { background: Highlight; color: HighlightText; forced-color-adjust: none }
  .queried { border-inline-start: 3px solid }
}
