h2, p { overflow-wrap: anywhere; }

/* A table scrolls by itself, so that the answers stay in reach. */
dialog:has(:global(table)) { display: flex; flex-direction: column; width: 46rem; max-width: calc(100% - 2rem); }
