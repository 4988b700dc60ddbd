.finder h2 {
  margin: 1rem 0.5rem 0.25rem;
  color: var(--muted-foreground);
  font: 600 0.72rem var(--font-sans);
  letter-spacing: 0.06em;
  text-transform: uppercase;
}

/* The browser skips the rows that are out of sight, which matters with thousands of products. */
.long .list-row { content-visibility: auto; contain-intrinsic-size: auto 2.4rem; }
.list-row { scroll-margin-block: 4.5rem 30vh; }

.search { position: sticky; top: 0; z-index: 1; display: flex; gap: 0.5rem; background: var(--background); box-shadow: 0 -1rem 0 0.5rem var(--background), 0 0 0 0.5rem var(--background); }

.search input { flex: 1; min-width: 0; }

.flags { display: grid; flex: none; margin-inline-start: auto; text-align: end; }
.flags small { font-size: 0.75rem; font-weight: 500; }
