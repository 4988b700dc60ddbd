.summary { display: flex; flex-wrap: wrap; align-items: start; gap: 1.25rem; }
.summary p, .summary h1 { margin: 0; }
.facts { display: grid; flex: 1 1 12rem; gap: 0.3rem; overflow-wrap: anywhere; }

.portrait {
  --pack-height: 6rem;
  display: flex;
  align-items: end;
  justify-content: center;
  width: 7.5rem;
  height: 7.75rem;
  border-bottom: 6px solid var(--wood);
  border-radius: var(--radius) var(--radius) 3px 3px;
  background: var(--wall);
}

.other-names { display: flex; flex-wrap: wrap; gap: 0 1rem; }
.other-names:empty { display: none; }
.other-names small { color: var(--muted-foreground); }

.marks { display: flex; flex-wrap: wrap; gap: 0.5rem 2rem; margin: 0; }
.marks > div { display: block; }
.marks dt { color: var(--muted-foreground); font-size: 0.8rem; font-weight: 400; }
.marks dd { margin: 0; }
.marks [data-status="required"] dd { color: var(--primary-text); font-weight: 600; }

.stocks { align-items: center; --gap: 0.5rem 1.25rem; }
.stocks label { display: flex; align-items: center; gap: 0.5rem; margin: 0; }

.order { display: grid; gap: 0.625rem; padding: 0.875rem 1rem; border-radius: var(--radius); background: var(--wall); }
.order button { background: var(--card); box-shadow: 0 0 0 1px var(--border); }
.stepper { display: inline-flex; align-items: center; }
.stepper output { min-width: 4.5rem; font-weight: 600; text-align: center; }

.needs { --gap: 0.375rem; }
.needs button { border-radius: 1rem; }
.needs button[aria-pressed="true"] { border-color: var(--primary); background: var(--primary); color: var(--primary-foreground); }

/* On a phone, the first stand-in has to be on the first screen. So what's above it is kept short,
   and the marks and the stock wait until after the stand-ins. */
@media (max-width: 40rem) {
  .pane { position: relative; gap: 0.75rem; }
  .pane > :is(.marks, .stocks, .add-swap), .pane > :global(.turned-down) { order: 1; }
  .back { align-self: start; }

  .summary { flex-wrap: nowrap; gap: 0.75rem; }
  .summary h1 { font-size: 1.4rem; }
  .summary > .button { position: absolute; inset-block-start: 0.625rem; inset-inline-end: 1rem; }
  .portrait { --pack-height: 3rem; flex: none; width: 3.75rem; height: 4rem; }
  .facts { min-width: 0; gap: 0.2rem; }

  .order { gap: 0.375rem; padding: 0.5rem 0.75rem; }
  .other-names { max-height: 2.2lh; overflow-y: auto; }

  /* The marks are in one row, which fades to show that it scrolls. */
  .needs { flex-wrap: nowrap; padding: 2px 2rem 2px 0; overflow-x: auto; mask-image: linear-gradient(to left, transparent, black 2rem); }
  .needs > * { flex: none; }
}
