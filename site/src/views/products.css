.finder h2 {
  margin: 1rem 0.5rem 0.25rem;
  color: var(--muted-foreground);
  font: 600 0.72rem var(--font-sans);
  letter-spacing: 0.06em;
  text-transform: uppercase;
}

.search { display: flex; gap: 0.5rem; }
.search input { flex: 1; min-width: 0; }

.flags { display: grid; flex: none; margin-inline-start: auto; text-align: end; }
.flags small { font-size: 0.75rem; font-weight: 500; }
