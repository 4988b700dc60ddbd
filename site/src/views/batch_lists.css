.order, .send, .why { gap: 0.125rem; text-align: start; }
.why { justify-items: start; max-width: 22rem; }

@media (min-width: 48rem) {
  .order, .send, .why { padding-block: 0.375rem; }
}
