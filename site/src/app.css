.app {
  display: grid;
  grid-template: auto minmax(0, 1fr) / minmax(0, 1fr) auto;
  height: 100dvh;
  min-height: 38rem;
}

/* The reports' height is fixed, so that the stage never changes size during a drag. */
main { display: grid; grid-template: auto minmax(0, 1fr) 12rem / minmax(0, 1fr); }
.drawing { position: relative; margin: 0; padding: 0; }
.reports { display: flex; border-top: 1px solid var(--border); }
.reports > :global(.coverage) { --share: 4; }
.reports > :global(section) { flex: var(--share, 2) 0 0; min-width: 0; padding: 0.75rem 1rem; overflow: auto; }

@media (width < 900px) {
  .app, main, .reports { display: block; height: auto; }
}

/* A dialog is printed in place of the page, which would otherwise still take up its sheets of paper. */
@media print {
  .app:has(> :global(dialog[open])) { display: block; height: auto; min-height: 0; }
  .app:has(> :global(dialog[open])) > :global(:not(dialog)) { display: none; }
}
