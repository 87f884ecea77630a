.wish { display: grid; grid-template-columns: minmax(0, 1fr); overflow-wrap: anywhere }
label { margin-bottom: .4rem }
.wish > :global(button) { max-width: 20rem; height: auto; white-space: normal; overflow-wrap: anywhere }
.option { max-width: 15rem; padding-block: .2rem; white-space: normal }
small { display: block; color: var(--muted-foreground) }
.refusal { margin-top: .5rem; color: var(--warning) }
