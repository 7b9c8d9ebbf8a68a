.outcomes { display: flex; flex-wrap: wrap; gap: .5rem; margin: 0; padding: 0; list-style: none }
.outcomes li { margin: 0; padding: .3rem .75rem; border: 1px solid var(--border); border-radius: 1rem; background: var(--muted) }
.outcomes b { font-family: var(--font-heading); font-size: 1.05em }
