.banner {
  position: relative;
  color: #fff;
  background: linear-gradient(#0f3d6b, #2f7fc4);
}

svg { position: absolute; inset: 0 0 -1px; width: 100%; height: calc(100% + 1px) }
.sun { fill: #ffd166 }
.far { fill: #5b9bd3 }
.near { fill: #a9cdec }
.cap { fill: #fff }
.snow { fill: var(--snow) }
.cable { fill: none; stroke: #12365a; stroke-width: 1.2 }
.cabin { fill: #e2503a }

.content {
  position: relative;
  display: flex;
  flex-wrap: wrap;
  align-items: start;
  justify-content: space-between;
  gap: .75rem 2rem;
  max-width: 72rem;
  margin-inline: auto;
  padding: 1.5rem clamp(.75rem, 3vw, 2rem) 4.75rem;
}

hgroup p { color: #cfe4f7; font-size: .8rem; font-weight: 600; letter-spacing: .1em; text-transform: uppercase }
h1 { font-size: clamp(1.7rem, 4vw, 2.4rem); font-weight: 800; letter-spacing: -.025em }
label { display: flex; align-items: center; gap: .6rem; padding: .3rem .3rem .3rem .8rem; border-radius: 14px; background: #0c2f54; color: #fff; white-space: nowrap }
select { width: auto; background-color: var(--panel); color: var(--foreground) }

@media (prefers-color-scheme: dark) {
  .banner { background: linear-gradient(#060d18, #16345a) }
  .sun { fill: #e8eefc }
  .far { fill: #27496f }
  .near { fill: #1b334f }
  .cap { fill: #b9cde4 }
  .cable { stroke: #7f9bbb }
}

@media (max-width: 40rem) {
  svg { top: auto; height: 5.5rem }
}

@media print {
  .banner { display: none }
}
