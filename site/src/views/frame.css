.brand { flex: none; font: 700 1.2rem var(--font-heading); white-space: nowrap; }
.brand img { width: 1.6rem; height: 1.6rem; }

.tools { --gap: 0.375rem; flex: 0 1 auto; flex-wrap: nowrap; min-width: 0; }
.tools > .icon { flex: none; }

/* A select with an icon inside its left edge. */
.picker { position: relative; display: flex; align-items: center; min-width: 0; }
.picker > :global(svg) { position: absolute; inset-inline-start: 0.6rem; color: var(--primary-text); pointer-events: none; }
.picker select { width: 100%; min-width: 0; max-width: 11rem; padding-inline-start: 2rem; text-overflow: ellipsis; }

/* As the window narrows, the bar gives up its ornaments before any of its controls. */
@media (max-width: 78rem) {
  .brand span { display: none; }
}
@media (min-width: 48rem) and (max-width: 72rem) {
  nav :global(svg) { display: none; }
}
@media (min-width: 48rem) and (max-width: 56rem) {
  .shell > header { gap: 0.5rem; padding-inline: 0.75rem; }
  nav { gap: 0; }
  nav a { padding-inline: 0.4rem; }
}
@media (max-width: 30rem), (min-width: 48rem) and (max-width: 62rem) {
  .picker > :global(svg) { display: none; }
  .picker select { padding-inline-start: 0.6rem; }
}
