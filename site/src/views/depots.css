.depots { display: grid; grid-template-columns: repeat(auto-fit, minmax(14rem, 1fr)); gap: 0.75rem; padding: 0; list-style: none; outline: none; }

.depots li {
  display: flex;
  align-items: center;
  margin: 0;
  padding: 0.75rem 0.5rem 0.75rem 1rem;
  border: 1px solid var(--border);
  border-radius: var(--radius);
  background: var(--card);
}
.depots .caption { flex: 1; }
