.milestone { display: grid; gap: .35rem; justify-items: start; align-content: start }
p { margin: 0 }
h3 { margin: 0; display: flex; align-items: center; gap: .5rem; font-size: 1em }
.date { font: 600 1.6rem / 1.2 var(--font-heading) }
