.fixes { display: grid; align-content: start; gap: .4rem }
h4 { color: var(--muted-foreground); font-size: .9rem }
.link { justify-self: start; margin-top: .2rem }

button:not(.link) {
  justify-content: space-between;
  height: auto;
  padding-block: .5rem;
  border: 1px solid var(--border);
  background: var(--panel);
  text-align: start;
  white-space: normal;
}

button:not(.link):hover { border-color: var(--primary); color: var(--primary-text) }
