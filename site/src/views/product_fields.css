section { display: grid; gap: 0.5rem; margin: 0; padding: 0; border: 0; }
section > * { margin-block: 0; }

.fields { display: grid; grid-template-columns: repeat(auto-fill, minmax(13rem, 1fr)); align-items: start; gap: 0.875rem 1rem; }
.field { display: grid; gap: 0.375rem; }
.field small { margin: 0; }
.field small:empty { display: none; }
.field small:not(.field-error) { color: var(--muted-foreground); }

.mark { display: flex; flex-wrap: wrap; align-items: center; gap: 0.25rem 1rem; }
.mark > span { width: 6rem; font-weight: 500; }
.mark [data-status="required"][aria-pressed="true"] { background: var(--primary); color: var(--primary-foreground); }
.mark [data-status="unknown"][aria-pressed="true"] { background: var(--warning-soft); color: var(--warning); }
