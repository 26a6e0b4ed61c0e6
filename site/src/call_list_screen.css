.groups { --gap: 1.25rem }
.totals { grid-template-columns: repeat(5, 1fr) }
@media (max-width: 40rem) {
  .totals { grid-template-columns: repeat(3, auto) }
}
.group { display: grid; gap: .5rem; container-type: inline-size }
.title { --gap: .1rem .75rem; align-items: baseline }
.title h2 { font-size: 1.05rem; color: var(--stage-ink) }

.sheet { padding: 0; border-left: 3px solid var(--stage) }
ul { padding: 0; list-style: none }
.line {
  display: grid;
  grid-template: "what when next who" / minmax(0, 5fr) minmax(0, 6fr) 12.5rem 8.5rem;
  align-items: center;
  column-gap: 1rem;
  margin: 0;
  padding-inline: 1rem;
}
li + li { border-top: 1px solid var(--border) }
.scale { padding-top: .4rem }

.what { grid-area: what; padding-block: .55rem; overflow-wrap: anywhere }
.what a { font-weight: 600; color: inherit; text-decoration: none }
.what a:hover { text-decoration: underline }
.habit { white-space: nowrap }
.when { grid-area: when; align-self: stretch }
.next { grid-area: next; display: grid; padding-block: .3rem }
.countdown { font-weight: 500 }
.who { grid-area: who; min-width: 0 }
.who :global(button) { width: 100%; justify-content: space-between }

@container (max-width: 52rem) {
  .line { grid-template: "what what" "when when" "next who" / minmax(0, 1fr) 8rem }
  li.line { padding-bottom: .7rem }
  li .when { margin-bottom: .4rem }
}
