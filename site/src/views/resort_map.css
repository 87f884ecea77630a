svg { --ground: #fbfdff; --ink: #17324f; display: block; width: 100%; height: auto; border: 1px solid var(--border); border-radius: 14px }
.sky { fill: #bfe0fa }
.far { fill: #97c1e6 }
.ground { fill: var(--ground) }
.shade { fill: #dbe9f6 }
.tree { fill: #6ba392 }
.run { fill: none; stroke-width: 3; stroke-linecap: round; opacity: .55 }
.run-garden { stroke: #e9a810 }
.run-meadow { stroke: #2c9e4f }
.run-larch { stroke: #2570dd }
.run-gondola { stroke: #dc3232 }
.footpath { stroke: #8499ad; stroke-width: 4; stroke-dasharray: 0 9; stroke-linecap: round }
text { fill: var(--ink); text-anchor: middle }
.minutes rect { fill: var(--ground); stroke: #8499ad }
.minutes text { font-size: 13px }
.place circle { fill: var(--ground); stroke: var(--ink); stroke-width: 5 }
.place text { font-size: 16px; font-weight: 700; paint-order: stroke; stroke: var(--ground); stroke-width: 5; stroke-linejoin: round }

@media (prefers-color-scheme: dark) {
  svg { --ground: #24364d; --ink: #e6eef8 }
  .sky { fill: #0b1626 }
  .far { fill: #172a42 }
  .shade { fill: #1d2d42 }
  .tree { fill: #3e7566 }
  .run { opacity: .8 }
}
