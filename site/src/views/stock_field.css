.stock-field { width: 5rem; font-variant-numeric: tabular-nums; text-align: end; }
.sold-out { border-color: var(--destructive); background: var(--destructive-soft); color: var(--destructive); }
