[role="status"] { display: contents; }

.verdict {
  justify-items: start;
  border: 1px solid #f6c56288;
  scroll-margin-block: 0.5rem;
}

.verdict h2 { display: flex; align-items: center; gap: 0.4rem; font-size: 1.4rem; }

/* Beside the picture it comes last, so that no control moves, and keeps itself in the window. */
@media (width >= 58rem) {
  .verdict { position: sticky; inset-block: 0.75rem; z-index: 1; order: 1; box-shadow: 0 0 24px #000c; }
}
