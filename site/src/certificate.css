/* Ruled like a page of a family book, with a registrar's red seal. */
.certificate {
  display: flex;
  flex-wrap: wrap;
  align-items: start;
  gap: 2rem 3rem;
  padding: clamp(1rem, 4vw, 3rem);
  border: 5px double var(--input);
  background: var(--card);
}
.finding { flex: 1 1 18rem; padding-top: 1.5rem; display: grid; justify-items: center; gap: .5rem; text-align: center }
.finding > * { margin: 0; max-width: 100%; overflow-wrap: anywhere }
h2 { font: 600 2.4rem/1.15 var(--font-heading) }
.place { font: 1.3rem var(--font-heading) }
.seal { margin-bottom: .75rem; padding: .6rem; border: 3px solid var(--destructive); border-radius: 8px; color: var(--destructive); rotate: -4deg }
.seal :global(svg) { display: block; width: 2.25rem; height: 2.25rem }

ol { flex: 1 1 18rem; margin: 0; padding: 0; list-style: none; border-top: 1px solid var(--border) }
li { display: flex; align-items: center; gap: 1rem; margin: 0; padding: .5rem; border-bottom: 1px solid var(--border); break-inside: avoid }
li > small { margin-inline-start: auto }
.generation { width: 2rem; font: 1.2rem var(--font-heading); color: var(--muted-foreground) }

/* The applicant isn't picked out in red, which in Korea is for the names of the dead. */
.applicant { padding-block: .9rem; background: var(--selected) }
