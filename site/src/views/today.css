.shelf {
  display: grid;
  grid-template-columns: repeat(auto-fill, minmax(min(17rem, 100%), 1fr));
  gap: 1rem;
  margin-top: 1.5rem;
  padding: 0;
  list-style: none;
}

.swap-card {
  position: relative;
  display: flex;
  flex-direction: column;
  gap: 0.75rem;
  margin: 0;
  padding: 0 1rem 1rem;
  overflow: hidden;
  border: 1px solid var(--border);
  border-radius: calc(var(--radius) * 1.5);
  background: var(--card);
}
.swap-card:hover { border-color: var(--ring); }

/* The packs stand on a wooden shelf. */
.scene {
  --pack-height: 5rem;
  display: flex;
  align-items: end;
  justify-content: center;
  gap: 1rem;
  height: 7.25rem;
  margin-inline: -1rem;
  border-bottom: 6px solid var(--wood);
  background: var(--wall);
}
.stranded .scene { background: var(--destructive-soft); }
.scene > :global(svg) { flex: none; margin-bottom: 1.5rem; font-size: 1.25rem; color: var(--muted-foreground); }
.gone { display: flex; opacity: 0.45; }

.nothing {
  display: grid;
  place-items: center;
  width: 3.25rem;
  height: 4.25rem;
  border: 2px dashed var(--destructive);
  border-bottom: 0;
  border-radius: 0.5rem 0.5rem 0 0;
  color: var(--destructive);
  font: 700 1.75rem var(--font-heading);
}

.answer { display: grid; gap: 0.5rem; padding-top: 0.75rem; border-top: 1px dashed var(--border); }
.answer > :global(.miss) > :global(span)::before { content: "Nearest: "; }
.answer p { margin: 0; overflow-wrap: anywhere; }
.answer p strong { display: block; }
