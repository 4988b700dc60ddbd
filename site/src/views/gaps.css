.meters { display: grid; grid-template-columns: repeat(auto-fit, minmax(14rem, 1fr)); gap: 0.75rem; }

.meter {
  display: grid;
  grid-template-columns: 1fr;
  gap: 0.4rem;
  padding: 0.75rem 1rem;
  border: 1px solid var(--border);
  border-radius: var(--radius);
  background: var(--card);
  text-align: start;
}
.meter[aria-pressed="true"] { border-color: var(--primary); box-shadow: 0 0 0 1px var(--primary); }
.meter small { color: var(--muted-foreground); }

.track { display: flex; height: 0.5rem; overflow: hidden; border-radius: 0.25rem; background: var(--accent); }
.track > span { background: var(--chart-1); }
