.brand-shelf {
  --pack-height: 3.75rem;
  display: flex;
  flex: none;
  align-items: end;
  gap: 0.5rem;
  padding: 1rem 1.25rem 0;
  overflow: hidden;
  border-bottom: 6px solid var(--wood);
  border-radius: var(--radius) var(--radius) 3px 3px;
  background: var(--wall);
}
.delisted > :global(svg) { opacity: 0.4; filter: grayscale(1); }
.end { margin-inline-start: auto; }
