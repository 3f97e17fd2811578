.wanted { display: grid; gap: .375rem; padding-top: .875rem; border-top: 1px solid var(--border) }
h3 { font: 600 .875rem var(--font-sans) }
h3 small { font-weight: 400 }
ul { margin: 0; padding: 0; list-style: none }
li { display: flex; justify-content: space-between; gap: 1rem; margin: 0; padding-block: .125rem }
li span { white-space: nowrap }
.together { display: grid; grid-template-columns: auto 1fr; gap: .25rem 1rem; margin: 0 }
dt, dd { margin: 0; font: inherit; overflow-wrap: anywhere }
