@import "stet/look";

/* The build works out the page's colors from this one, the blue of a blueprint. */
@palette { color: #1d4f8c; gray: warm }

:root {
  --radius: 6px;
  --font-heading: "Iowan Old Style", Charter, Georgia, "Liberation Serif", serif;
}

h1 { font-size: 2rem; overflow-wrap: anywhere }
h2 { font-size: 1.3rem }
.brand { font-family: var(--font-heading); font-size: 1.15rem; line-height: 1.1; white-space: normal }
.account { max-width: 100%; padding-inline: .4rem }
.account .wide-only { overflow: hidden; text-overflow: ellipsis; white-space: nowrap }

.field { display: grid; gap: .3rem; align-content: start }
.pair { display: grid; grid-template-columns: repeat(auto-fit, minmax(11rem, 1fr)); gap: 1rem }
.subline { display: block; color: var(--muted-foreground); font-weight: normal }
.card h2 { font-size: 1.05rem; overflow-wrap: anywhere }

/* On a narrow screen, the aside comes straight after the first card. */
.detail { display: grid; grid-template-columns: minmax(0, 1fr); gap: 1.5rem; align-items: start }
.detail > aside { --gap: 1.5rem }
.detail .card { --gap: 1rem }
@media (min-width: 66rem) {
  .detail { grid-template: auto 1fr / minmax(0, 1fr) 19rem; row-gap: 0 }
  .detail > aside { grid-area: 1 / 2 / span 2 }
  .detail > aside + * { margin-top: 1.5rem }
}

.stats { grid-template-columns: repeat(4, 1fr); column-gap: .75rem }
.stats > div { align-content: space-between; padding-top: 0; border: 0 }
.form-column { max-width: 32rem }
.typed { white-space: pre-wrap; overflow-wrap: anywhere }
.person { --gap: .5rem; flex-wrap: nowrap }
.person .avatar { width: 1.6rem; height: 1.6rem; font-size: .65rem }
.call-status { color: var(--muted-foreground) }
.call-status.due { color: var(--destructive); font-weight: 600 }
.assign { max-width: 11rem }
.assign.wanted { color: var(--primary-text); background: var(--selected) }
.assign span, .consultant { overflow: hidden; text-overflow: ellipsis; white-space: nowrap }

/* Each stage has one color, which its badges, bars and headings share. */
.stage-closing { --stage: var(--warning-mark); --stage-ink: var(--warning); --stage-soft: var(--warning-soft) }
.stage-needs_date { --stage: var(--ink-4); --stage-ink: var(--ink-4); --stage-soft: var(--tint-4) }
.stage-open { --stage: var(--success-mark); --stage-ink: var(--success); --stage-soft: var(--success-soft) }
.stage-opening { --stage: var(--chart-1); --stage-ink: var(--primary-text); --stage-soft: var(--selected) }
.stage-lapsed { --stage: var(--destructive); --stage-ink: var(--destructive); --stage-soft: var(--destructive-soft) }
.stage-early, .stage-fixed { --stage: var(--input); --stage-ink: var(--muted-foreground); --stage-soft: var(--secondary) }
.badge.stage { color: var(--stage-ink); background: var(--stage-soft) }

.outcome-won { --outcome: var(--success-mark); color: var(--success); background: var(--success-soft) }
.outcome-lost { --outcome: var(--input); color: var(--foreground); background: var(--accent) }
.outcome-too_late { --outcome: var(--destructive); color: var(--destructive); background: var(--destructive-soft) }

.signed-out { visibility: hidden }
.sign-in-again { width: 26rem; border: 0; background: none; box-shadow: none }
.sign-in-again[open] { display: grid; gap: 1rem }
.sign-in-again > .row { order: -1 }
.sign-in-again::backdrop { background: var(--background) }
