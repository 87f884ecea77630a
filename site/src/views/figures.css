.figure > :is(rect, circle) { fill: var(--kid, #17324f); stroke: #fff; stroke-width: 2.5 }
text { fill: #fff; font-size: 15px; font-weight: 700; text-anchor: middle; text-transform: uppercase; dominant-baseline: central }
.adult text { font-size: 13px }
.figure > .alarm { fill: rgb(220 50 50 / 25%); stroke: #dc3232 }

@media (prefers-reduced-motion: no-preference) {
  .alarm { animation: pulse .8s ease-in-out infinite alternate }
}

@keyframes pulse {
  to { transform: scale(1.25) }
}
