.person-name { font-size: 1.6rem }
.facts { display: flex; flex-wrap: wrap; gap: .75rem 2rem; margin: 0 }
.facts dt { font-size: .875rem; color: var(--muted-foreground) }
.facts dd { margin: 0; overflow-wrap: anywhere }
.ancestors, .children { align-content: start }
.relative { display: flex; flex: 1; align-items: baseline; justify-content: space-between; color: inherit; text-decoration: none }
.relative:hover { color: var(--primary-text) }
.relatives { column-gap: 3rem }
.placed { flex: none }
