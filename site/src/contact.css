ul { display: grid; gap: .4rem; padding: 0; list-style: none }
ul:empty { display: none }
li { display: flex; align-items: center; gap: .5rem; margin: 0; overflow-wrap: anywhere }
li :global(svg) { flex: none; color: var(--muted-foreground) }
