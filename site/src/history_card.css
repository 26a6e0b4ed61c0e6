form { display: grid; grid-template-columns: 1fr auto; gap: .5rem; align-items: start; max-width: none }
textarea { width: 100%; min-height: 2rem }

ol { display: grid; padding: 0; list-style: none }
li { position: relative; display: grid; grid-template-columns: auto minmax(0, 1fr); gap: .75rem; margin: 0; padding-bottom: 1rem }
li:last-child { padding-bottom: 0 }
li:not(:last-child)::before { content: ""; position: absolute; inset: 1.75rem auto 0 .875rem; border-left: 1px solid var(--border) }
.mark { display: grid; place-items: center; width: 1.75rem; height: 1.75rem; border-radius: 50%; color: var(--muted-foreground); background: var(--secondary) }
.happening { margin: 0; padding-top: .2rem; overflow-wrap: anywhere }
.typed { margin-block: .3rem; padding: .5rem .75rem; border-radius: var(--radius); background: var(--muted) }
