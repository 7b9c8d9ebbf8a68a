@import "stet/look";

/* The indigo of a family book's cloth cover, on mulberry paper. */
@palette { color: #2f4577; gray: warm }

:root {
  --font-size: 16px;
  --font-heading: "Iowan Old Style", "Palatino Linotype", Georgia, "Noto Serif KR", Batang, serif;
  --radius: 6px;
}

.account { color: inherit; text-decoration: none }
.short-form { max-width: 30rem }
.wide-form { max-width: none }
.wide-form .columns { align-items: start }
blockquote { margin-inline: 0; padding-inline-start: 1rem; border-inline-start: 3px solid var(--border); color: inherit }
.prose { white-space: pre-line; overflow-wrap: anywhere }

.name { display: inline-grid; overflow-wrap: anywhere }
.name b { font: 600 1.05em var(--font-heading) }
.name small { color: var(--muted-foreground); font-size: .9em }

.inquiry-card { color: inherit; text-decoration: none }
.inquiry-card:hover { border-color: var(--ring) }
.notice { --gap: .75rem; border-inline-start: 4px solid var(--primary) }
.notice.asking { border-inline-start-color: var(--warning-mark) }

/* What a family remembers, as a row of boxes */
.remembered { display: flex; flex-wrap: wrap; gap: .5rem; margin: 0; padding: 0; list-style: none }
section > .remembered { margin-block: .75rem 1rem }
.remembered li {
  display: grid;
  min-width: 7.5rem;
  padding: .5rem .75rem;
  border: 1px solid var(--border);
  border-radius: var(--radius);
  background: var(--card);
}
.remembered small { color: var(--muted-foreground) }
.remembered span { font: 600 1.1rem var(--font-heading); overflow-wrap: anywhere }
.remembered .blank { border: 1px dashed var(--input); background: none }
.remembered .blank span { font-weight: 400; font-style: italic; color: var(--muted-foreground) }

/* Generations, or events, as beads on a thread */
.chain, .history { display: grid; margin: 0; padding: 0; list-style: none; --bead-top: .4rem }
.chain > li, .history > li { position: relative; margin: 0; padding: 0 0 1rem 1.75rem }
.chain > li:last-child, .history > li:last-child { padding-bottom: 0 }
.chain > li::before, .history > li::before {
  content: "";
  position: absolute;
  inset: var(--bead-top) auto auto 0;
  z-index: 1;
  width: .75rem;
  height: .75rem;
  box-sizing: border-box;
  border: 2px solid var(--primary-text);
  border-radius: 50%;
  background: var(--primary-text);
}
.chain > li:not(:last-child)::after, .history > li:not(:last-child)::after {
  content: "";
  position: absolute;
  inset: var(--bead-top) auto calc(-1 * var(--bead-top)) calc(.375rem - 1px);
  border-left: 2px solid var(--border);
}
.chain > li.blank::before, .history > li::before { border-color: var(--input); background: var(--card) }
.chain i { font-weight: 400; color: var(--muted-foreground) }
.history p { margin: 0 }
.history .summary { font-weight: 600 }

/* Signing in */
.sign-in { width: 100%; max-width: 24rem; margin-inline: auto }
.signed-out { visibility: hidden }
.sign-in-again { width: 26rem; border: 0; background: none; box-shadow: none }
.sign-in-again[open] { display: grid; gap: 1rem }
.sign-in-again > .row { order: -1 }
.sign-in-again::backdrop { background: var(--background) }
fieldset[name=code] { display: contents }
