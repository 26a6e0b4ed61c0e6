.months { position: relative; height: 1.2rem; overflow: hidden; font-size: .75rem; color: var(--muted-foreground) }
.months span { position: absolute; padding-left: .25rem; white-space: nowrap }

.track { position: relative; min-height: 2.5rem; height: 100% }
.track i { position: absolute }
.track .tick, .track .today { inset-block: 0 }
.track .expected, .track .no-window { top: calc(50% - .65rem); height: .9rem; min-width: 3px }
.track .announced { top: calc(50% + .55rem) }

.tick { border-left: 1px solid var(--border) }
.today { border-left: 1.5px solid var(--foreground) }
.announced { border-top: 2px dotted var(--muted-foreground) }
.expected {
  --tone: var(--stage, var(--input));
  border-radius: 2px;
  background:
    linear-gradient(135deg, var(--tone) 8%, transparent 0 42%, var(--tone) 0 58%, transparent 0 92%, var(--tone) 0) 0 0 / 6px 6px,
    color-mix(in srgb, var(--tone) 35%, transparent);
}

/* A date that has really happened is drawn as a solid wall. */
.track { --wall: 5px }
.expected.marks-funding, .no-window.marks-layout { border-left: var(--wall) solid var(--stage-ink) }
.expected.marks-layout, .no-window.marks-funding { border-right: var(--wall) solid var(--stage-ink) }

/* A funding's wall starts on its day and a layout's ends on its day, so in reverse order both stand outside the stretch. */
.no-window { margin-inline: calc(-1 * var(--wall)) }

/* The diamond is solid once the funding has come. */
.funding-only { width: .7rem; height: .7rem; rotate: 45deg; border: 2px solid var(--stage-ink, currentColor); background: var(--card) }
.funding-only.for-certain { background: var(--stage-ink) }
.funding-only.off-axis { opacity: .35 }
.track .funding-only { top: calc(50% - .55rem); margin-left: -.35rem }

.chart { display: grid }
.chart .track { height: 3.25rem }
.chart .legend { margin-top: .6rem }

.legend { display: flex; flex-wrap: wrap; gap: .25rem 1rem; font-size: .8rem; color: var(--muted-foreground) }
.legend span { display: flex; align-items: center; gap: .4rem }
.legend .expected { width: 1.4rem; height: .7rem }
.legend .announced { width: 1.4rem }
.legend .actual { height: .7rem; border-left: 5px solid }
.legend .today { height: .9rem }
