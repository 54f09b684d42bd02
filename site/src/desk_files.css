.title { flex: 1 1 7rem; width: 7rem; max-width: 16rem; border-color: var(--border); }

@media (width < 600px) {
  .title { flex-basis: calc(100% - 11rem); max-width: none; }

  /* The words shrink away, and are still there for a screen reader. */
  span { margin-left: -0.4rem; font-size: 0; }
}
