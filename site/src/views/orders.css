.alert { overflow-wrap: anywhere; }

.guide dl { display: grid; grid-template-columns: auto 1fr; gap: 0.5rem 1.5rem; margin: 0; }
.guide dt { margin: 0; color: var(--foreground); font-size: inherit; font-weight: 600; }
.guide dt small { color: var(--muted-foreground); font-weight: 400; }
.guide dd { margin: 0; }

@media (max-width: 40rem) {
  /* An unsent batch's four buttons don't fit in one row, so they go in pairs. */
  header .row { display: grid; grid-template-columns: 1fr 1fr; width: 100%; }
  .stats { grid-template-columns: repeat(3, 1fr); }
  .stats dt { min-height: 2lh; }
  .guide dl { grid-template-columns: 1fr; gap: 0; }
  .guide dd { margin-bottom: 0.625rem; }
}
