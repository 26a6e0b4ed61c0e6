.report { --gap: 1.5rem }
.breakdowns { display: grid; grid-template-columns: repeat(auto-fit, minmax(16rem, 1fr)); gap: 1rem }
.card { --gap: .9rem; align-content: start }

ul { display: grid; gap: .8rem; max-height: 22rem; overflow-y: auto; padding: 0; list-style: none }
li { display: grid; gap: .1rem; margin: 0 }
.name { font-weight: 500; overflow-wrap: anywhere }
.bar { display: flex; height: .6rem; margin-top: .15rem; overflow: hidden; border-radius: 2px; background: var(--secondary) }
.bar i { border-right: 2px solid var(--card); background: var(--outcome) }
