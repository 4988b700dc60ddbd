/* Whatever holds a drawing sets --pack-height. */
.pack {
  flex: none;
  height: calc(var(--pack-height, 2.5rem) * var(--scale) / 100);
  aspect-ratio: 3 / 4;
  color: oklch(0.42 0.1 var(--hue));
}
.body { fill: oklch(0.76 0.11 var(--hue)); stroke: oklch(0.66 0.11 var(--hue)); }
.trim { fill: oklch(0.56 0.12 var(--hue)); }
.label { fill: oklch(0.98 0.015 90); }

.packs { display: inline-flex; align-items: end; gap: 2px; min-width: 0; }
.packs .pack { flex: 0 1 auto; min-width: 0; }
/* Three or more packs overlap, so that they fit. */
.packs:has(> :nth-child(3)) .pack + .pack { margin-inline-start: calc(var(--pack-height, 2.5rem) * -0.14); }
.packs small { color: var(--muted-foreground); font-weight: 600; }
