.written { --gap: .75rem; padding-bottom: 1.25rem; border-bottom: 1px solid var(--border) }
form { display: grid; grid-template-columns: minmax(0, 1fr) auto; gap: .3rem .5rem; max-width: 32rem }
label { grid-column: 1 / -1 }
input { width: 100% }

.tally { flex-wrap: nowrap; overflow-wrap: anywhere }
ol { padding: 0; list-style: none }
li { margin: 0; padding-block: .75rem; border-top: 1px solid var(--border); overflow-wrap: anywhere }
li:last-child { padding-bottom: 0 }
a { font-weight: 600 }
.typed { margin-block: .3rem; padding: .5rem .75rem; border-radius: var(--radius); background: var(--muted) }
