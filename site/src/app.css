.app {
  display: grid;
  grid-template: auto minmax(0, 1fr) / minmax(0, 1fr) auto;
  height: 100dvh;
  min-height: 38rem;
}

header {
  grid-column: 1 / -1;
  display: flex;
  flex-wrap: wrap;
  align-items: center;
  gap: 0.4rem;
  padding: 0.5rem 0.75rem;
  border-bottom: 1px solid var(--border);
}

h1 { display: flex; align-items: center; gap: 0.5rem; margin: 0 0.5rem 0 0.25rem; font-size: 1.1rem; }

/* The reports' height is fixed, so that the stage never changes size during a drag. */
main { display: grid; grid-template: auto minmax(0, 1fr) 12rem / minmax(0, 1fr); }
.drawing { margin: 0; padding: 0; }
.reports { display: grid; grid-template-columns: minmax(0, 2fr) minmax(0, 3fr); border-top: 1px solid var(--border); }
.reports > :global(section) { padding: 0.75rem 1rem; overflow: auto; }

@media (width < 900px) {
  .app, main, .reports { display: block; height: auto; }
}
