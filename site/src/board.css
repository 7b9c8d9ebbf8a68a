.board { overflow-x: auto; border: 1px solid var(--border); border-radius: var(--radius); background: var(--card) }
table { width: 100%; margin: 0; border-collapse: separate; border-spacing: 0 }
th, td { min-width: 11rem; padding: .75rem 1rem; vertical-align: top; white-space: normal; background: var(--card) }
td, thead th + th { border-inline-start: 1px solid var(--border) }
tbody tr:last-child > * { border-bottom: 0 }
thead th { vertical-align: middle; font-size: 1rem; font-weight: 600; color: var(--foreground); background: var(--muted) }
small { display: block; font-size: .85rem; font-weight: 400; color: var(--muted-foreground) }
.heading { display: flex; flex-wrap: wrap; align-items: center; justify-content: space-between; gap: .5rem }
.heading :global(button) { border: 1px solid var(--input); background: var(--card) }

/* The family's answers stay in view while the lines scroll past them. */
tr > :first-child { position: sticky; inset-inline-start: 0; z-index: 1; width: 13rem; background: var(--muted) }
.answer { display: block; font: italic 400 1.1rem var(--font-heading); color: var(--muted-foreground); overflow-wrap: anywhere }
.named .answer { font-style: normal; font-weight: 600; color: var(--foreground) }
tr.suggested > * { background: var(--warning-soft) }
tr.suggested > th { box-shadow: inset 4px 0 var(--warning-mark) }
.badge { margin-top: .25rem }
tr.suggested .badge { background: var(--card) }

.forebear { display: block; color: inherit; text-decoration: none }
.forebear:hover { color: var(--primary-text) }
.missing { font-style: italic; color: var(--muted-foreground) }

@media (max-width: 40rem) {
  th, td { min-width: 8.5rem; padding: .5rem .75rem }
  tr > :first-child { width: 8.5rem }
}
