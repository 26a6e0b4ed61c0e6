.project-form { max-width: 42rem }
.choice { display: grid; grid-template-columns: 1fr auto; gap: .5rem; align-items: end }
.choice:not(:has(> button)) { grid-template-columns: 1fr }
.choice :global(.field-error) { grid-area: 2 / 1 }
.card { align-content: start }
.estimate { font-weight: 600; color: var(--primary-text) }
.choice :global(input) { width: 100% }
.alert { max-width: none }
