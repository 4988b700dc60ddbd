.candidates { display: grid; gap: 0.5rem; margin: 0; padding: 0; list-style: none; outline: none; }

.candidates > li {
  display: flex;
  flex-wrap: wrap;
  align-items: center;
  gap: 0.5rem 1rem;
  margin: 0;
  padding: 0.75rem 1rem;
  border: 1px solid var(--border);
  border-radius: var(--radius);
}
.suggestions > li { background: var(--card); }
.suggestions > li:first-child { border-color: var(--primary); box-shadow: 0 0 0 1px var(--primary); }

.picture { --pack-height: 3.25rem; display: flex; flex: none; align-items: center; justify-content: center; width: 7rem; }
.picture > :global(.packs) { flex: 1; justify-content: center; }
.rejections .picture { opacity: 0.6; }

.rank { margin-inline-end: 0.5rem; color: var(--primary-text); font: 700 1.25rem var(--font-heading); }

.details { display: grid; flex: 1 1 12rem; justify-items: start; gap: 0.375rem; min-width: 0; }
.details q { color: var(--muted-foreground); font-style: italic; overflow-wrap: anywhere; }

.figures { display: grid; flex: 0 1 11.5rem; gap: 0.3rem; }
.figures small { color: var(--muted-foreground); }

.amount-bar { position: relative; height: 0.625rem; border-radius: 2px; background: var(--secondary); }
.amount-bar > span { position: absolute; inset-block: 0; inset-inline-start: 0; }
.sent { background: linear-gradient(to right, var(--chart-1) calc(100% - 2px), transparent 0) 0 0 / calc(100% / var(--packs)); }
.amount-bar > .ordered { inset-block: -3px; border-inline-end: 2px solid var(--foreground); }

.reasons { display: grid; gap: 0.125rem; margin: 0; padding: 0; list-style: none; }
.reasons li { display: flex; gap: 0.4rem; margin: 0; }
.reasons :global(svg) { flex: none; margin-top: 0.2em; color: var(--destructive); }

@media (max-width: 40rem) {
  /* The note on the ranking goes below the list. */
  .ranking { display: contents; }
  .ranking h2 { margin: 0; }
  .ranking p { order: 1; margin: 0; }

  .picture { --pack-height: 2.25rem; width: auto; min-width: 2.5rem; }
  .details { flex-basis: 55%; }
  .figures { flex-grow: 1; }
}
