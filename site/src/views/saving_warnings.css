.storage { position: fixed; inset: auto 1rem 4.5rem; z-index: 5; align-items: center; width: fit-content; margin-inline: auto; border: 1px solid var(--destructive); }

/* This one is too large to lie over a screen, so it has room of its own. */
.storage.overtaken { position: sticky; inset: 3.25rem auto auto; flex-wrap: wrap; width: auto; max-width: none; margin: 0; border-width: 0 0 1px; border-radius: 0; }

@media (max-width: 48rem) {
  .storage { inset: 3.75rem 1rem auto; }
}
