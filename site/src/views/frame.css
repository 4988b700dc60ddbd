.brand { font: 700 1.2rem var(--font-heading); white-space: nowrap; }
.brand img { width: 1.6rem; height: 1.6rem; }

.tools { --gap: 0.375rem; flex-wrap: nowrap; }

/* A select with an icon inside its left edge. */
.picker { position: relative; display: flex; align-items: center; min-width: 0; }
.picker > :global(svg) { position: absolute; inset-inline-start: 0.6rem; color: var(--primary-text); pointer-events: none; }
.picker select { max-width: 11rem; padding-inline-start: 2rem; text-overflow: ellipsis; }

.storage { position: fixed; inset: auto 1rem 4.5rem; z-index: 5; width: fit-content; margin-inline: auto; border: 1px solid var(--destructive); }
