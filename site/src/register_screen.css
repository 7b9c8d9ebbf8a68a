.register { display: flex; flex-wrap: wrap; align-items: start; gap: 1.5rem }
.index { flex: 1 1 20rem; min-width: 0; padding: 1rem }
.entry { flex: 2 1 30rem; min-width: 0; --gap: 1.5rem }
.tree, .results { max-height: 65dvh; overflow: auto }
.results a { color: inherit; text-decoration: none }
.results small { text-align: end }

/* On a phone the entry is below the tree, so a tall one would push it out of sight. */
@media (max-width: 55rem) { .tree, .results { max-height: 11rem } }
