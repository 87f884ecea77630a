.pass {
  position: relative;
  overflow: hidden;
  border: 1px solid var(--border);
  border-radius: 18px;
  background: var(--muted);
}

/* The slot that a lanyard would go through. */
.pass::before {
  content: "";
  position: absolute;
  top: .75rem;
  left: calc(50% - 1.5rem);
  width: 3rem;
  height: .55rem;
  border-radius: 1rem;
  background: var(--panel);
}

.face {
  display: grid;
  justify-items: center;
  gap: .15rem;
  padding: 2.25rem 1rem 1.25rem;
  background: var(--kid);
  color: #fff;
  text-align: center;
}

.blank { background: var(--secondary); color: var(--muted-foreground) }
h4 { font-size: 1.6rem; font-weight: 800; letter-spacing: -.02em }

.mascot {
  display: grid;
  place-items: center;
  width: 6rem;
  height: 6rem;
  margin-bottom: .5rem;
  border-radius: 50%;
  background: #fff;
  font-size: 3.4rem;
  line-height: 1;
}

.companion { font-weight: 700; overflow-wrap: anywhere }
.stamp { margin-top: .6rem; padding: .2rem .7rem; border-radius: 1rem; background: #ffe6a3; color: #513700; font-size: .8rem }

dl { display: grid; gap: .4rem; margin: 0; padding: 1rem }
dl div { display: flex; justify-content: space-between }
dt { color: var(--muted-foreground); font-weight: 400 }
dd { margin: 0; font-weight: 600; font-variant-numeric: tabular-nums }

ol { display: flex; gap: 3px; margin: 0; padding: 0 1rem 1rem; list-style: none }
li { flex: 1; margin: 0; color: var(--muted-foreground); font-size: .75rem; text-align: center }
li::before { content: ""; display: block; height: .4rem; margin-bottom: .3rem; border-radius: 1rem; background: var(--piste); opacity: .3 }
li[aria-current] { color: var(--foreground); font-weight: 700 }
li[aria-current]::before { opacity: 1 }
.stage-first { --piste: #e9a810 }
.stage-green { --piste: #2c9e4f }
.stage-blue { --piste: #2570dd }
.stage-red { --piste: #dc3232 }

@media (prefers-reduced-motion: no-preference) {
  .mascot { animation: pop .35s ease-out }
}

@keyframes pop {
  from { transform: scale(.6) rotate(-12deg) }
  70% { transform: scale(1.08) }
}
