ul { padding: 0; list-style: none }
li { display: grid; grid-template-columns: minmax(0, 1fr) minmax(0, 1fr) 6rem; align-items: center; gap: 1rem; margin: 0 }
li > :first-child { padding-block: .25rem; overflow-wrap: anywhere }
a { color: inherit; text-decoration: none }
a:hover { text-decoration: underline }
.delay { text-align: end; font-variant-numeric: tabular-nums }

.plot { position: relative; align-self: stretch }
.plot i { position: absolute; inset-block: 0 }
.plot .bar { inset-block: calc(50% - .4rem); border-radius: 2px; background: color-mix(in srgb, var(--chart-1) 65%, transparent) }
.plot .early { background: var(--success-mark) }
.zero { border-left: 1px solid var(--input) }
.median { border-left: 2px solid var(--warning-mark) }

@media (max-width: 36rem) {
  li { grid-template-columns: minmax(0, 1fr) 6rem; row-gap: 0; padding-bottom: .5rem }
  li > :first-child { grid-column: 1 / -1 }
}
