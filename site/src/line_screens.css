.generation { max-width: 10rem }
.person { display: grid; grid-template-columns: 2fr 1.5fr 1fr; gap: .5rem; margin-top: .25rem }
.person input { width: 100%; min-width: 0 }
