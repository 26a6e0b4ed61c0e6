.word { display: grid; gap: .2rem; justify-items: start; justify-self: stretch; padding: .5rem .75rem; border-radius: var(--radius); background: var(--muted); overflow-wrap: anywhere }
.word p { margin: 0 }
.actions { --gap: .5rem; margin-top: .35rem }
