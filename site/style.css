@import "stet/look";

@palette { color: #1f6b4a; gray: warm }

:root {
  --radius: 8px;
  --font-heading: "Iowan Old Style", "Palatino Linotype", Palatino, Georgia, "Liberation Serif", serif;
  --wall: light-dark(#f8f2e4, #2b2823);
  --wood: light-dark(#d9bd8c, #6b5738);
}

h1 { font-size: 2rem; }
h2 { font-size: 1.3rem; }

.caption { display: grid; min-width: 0; overflow-wrap: anywhere; }
.caption strong { font-weight: 600; }
.caption small { color: var(--muted-foreground); }
.differences { display: flex; flex-wrap: wrap; gap: 0.25rem; }
