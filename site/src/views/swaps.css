.actions { display: inline-flex; gap: 0.25rem; }
.actions button { margin: 0; }
