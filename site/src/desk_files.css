.title { flex: 1 1 12rem; width: 12rem; max-width: 16rem; border-color: var(--border); }

/* The words shrink away, and are still there for a screen reader. */
@media (width < 600px) {
  span { margin-left: -0.4rem; font-size: 0; }
}
