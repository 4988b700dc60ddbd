.rulings { display: flex; flex: none; gap: 2px; margin-inline-start: auto; }
.rulings [data-ruling="approved"][aria-pressed="true"] { background: var(--primary); color: var(--primary-foreground); }
.rulings [data-ruling="forbidden"][aria-pressed="true"] { background: var(--destructive-fill); color: var(--destructive-foreground); }
