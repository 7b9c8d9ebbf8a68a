.near { --gap: .75rem }
h2 { scroll-margin-top: 4rem }  /* clear of the bar at the top */
.near-lines { display: grid; grid-template-columns: repeat(auto-fill, minmax(min(100%, 26rem), 1fr)); align-items: start; gap: 1rem }

/* A dashed edge on bare paper, so that it can't be taken for the board of lines that fit. */
.near-line { --gap: .5rem; padding: 1rem; border: 2px dashed var(--input); border-radius: var(--radius) }
h2, h3, p, table { margin: 0 }
table { width: 100%; table-layout: fixed }
th, td { padding: .5rem; vertical-align: top; white-space: normal; overflow-wrap: anywhere }
th small { display: block; font-size: .85rem; font-weight: 400; color: var(--muted-foreground) }
th b { margin-inline-end: .25rem; font: 600 1.1rem var(--font-heading); color: var(--foreground) }
i { margin-inline-end: .25rem; font-size: 1rem; font-weight: 400; color: var(--muted-foreground) }
tr.differing > * { background: var(--warning-soft) }
tr.differing .badge { background: var(--card) }
th .badge { white-space: normal }
