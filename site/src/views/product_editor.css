.product-form { display: grid; gap: 1.5rem; max-width: none; }
.product-form > * { margin-block: 0; }

/* The buttons stay in sight, since the form is longer than most windows. */
@media (min-width: 48rem) {
  .product-form footer { position: sticky; bottom: -2rem; padding-bottom: 1rem; background: var(--background); }
}
.delete { margin-inline-end: auto; }

#stale { display: flex; flex-wrap: wrap; align-items: center; gap: 0.5rem; }
#stale p { flex: 1 1 14rem; margin: 0; }
