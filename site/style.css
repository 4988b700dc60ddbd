@import "stet/look";

@palette { color: #1f6b4a; gray: warm }

:root {
  --radius: 8px;
  --font-heading: "Iowan Old Style", "Palatino Linotype", Palatino, Georgia, "Liberation Serif", serif;
  --wall: light-dark(#f8f2e4, #2b2823);
  --wood: light-dark(#d9bd8c, #6b5738);
}

@media (min-width: 48rem) {
  .shell > header { padding-inline: 1.5rem; }
}

h1 { overflow-wrap: anywhere; font-size: 2rem; }
h2 { font-family: var(--font-heading); font-size: 1.35rem; }

.caption { display: grid; min-width: 0; overflow-wrap: anywhere; }
.caption strong { font-weight: 600; }
.caption small { color: var(--muted-foreground); }
.product-cell { --pack-height: 2rem; display: inline-flex; align-items: center; gap: 0.625rem; padding-block: 0.25rem; text-align: start; }
.differences { display: flex; flex-wrap: wrap; gap: 0.25rem; }

/* In a row or a card that's `position: relative`, this link covers all of it. */
a.cover { min-width: 0; color: inherit; text-decoration: none; }
.swap-card a.cover::after, .list-row a.cover::after { content: ""; position: absolute; inset: 0; }
a.cover:hover strong { color: var(--primary-text); }

/* A list to open an item from. */
.rows { margin: 0; padding: 0; list-style: none; }
.list-row {
  --pack-height: 2.25rem;
  position: relative;
  display: flex;
  align-items: center;
  gap: 0.625rem;
  margin: 0;
  padding: 0.375rem 0.5rem;
  border-radius: var(--radius);
}
.list-row:hover { background: var(--secondary); }
.list-row:has([aria-current]) { background: var(--selected); }

/* The item that's open beside a list, and what shows until one is. */
.pane { display: flex; flex-direction: column; gap: 1.25rem; }
.pane > :not(dialog), .pane > section > * { margin-block: 0; }
.pane > section { display: grid; gap: 0.75rem; padding-top: 0.5rem; border: 0; }
.pane .alert { max-width: none; }
.pane .back > svg { margin-inline-end: 0.25rem; }

.placeholder { place-self: center; max-width: 22rem; color: var(--muted-foreground); text-align: center; }
.split:has(> .placeholder) > section { display: block; }
.placeholder > svg { width: 3rem; height: 3rem; stroke-width: 1.25; }
.placeholder h1 { color: var(--foreground); }

dialog form p { margin-block: 0; }
