.changes { flex: 0 1 auto; min-height: 6rem; overflow: auto; }
.value { overflow-wrap: anywhere; }
