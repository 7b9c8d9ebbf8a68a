@import "stet/look";

/* The indigo of a family book's cloth cover, on mulberry paper. */
@palette { color: #2f4577; gray: warm }

:root {
  --font-size: 16px;
  --font-heading: "Iowan Old Style", "Palatino Linotype", Georgia, "Noto Serif KR", Batang, serif;
  --radius: 6px;
}

.account { color: inherit; text-decoration: none }
.short-form { max-width: 30rem }

/* Signing in */
.sign-in { width: 100%; max-width: 24rem; margin-inline: auto }
.signed-out { visibility: hidden }
.sign-in-again { width: 26rem; border: 0; background: none; box-shadow: none }
.sign-in-again[open] { display: grid; gap: 1rem }
.sign-in-again > .row { order: -1 }
.sign-in-again::backdrop { background: var(--background) }
fieldset[name=code] { display: contents }
