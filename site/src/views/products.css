.finder h2 {
  margin: 1rem 0.5rem 0.25rem;
  color: var(--muted-foreground);
  font: 600 0.72rem var(--font-sans);
  letter-spacing: 0.06em;
  text-transform: uppercase;
}
.finder ul { margin: 0; padding: 0; list-style: none; }

.search { display: flex; gap: 0.5rem; }
.search input { flex: 1; min-width: 0; }

.product-row {
  --pack-height: 2.25rem;
  position: relative;
  display: flex;
  align-items: center;
  gap: 0.625rem;
  margin: 0;
  padding: 0.375rem 0.5rem;
  border-radius: var(--radius);
}
.product-row:hover { background: var(--secondary); }
.product-row:has(:global([aria-current])) { background: var(--selected); }

.flags { display: grid; flex: none; margin-inline-start: auto; text-align: end; }
.flags small { font-size: 0.75rem; font-weight: 500; }
