header {
  grid-column: 1 / -1;
  display: flex;
  flex-wrap: wrap;
  align-items: center;
  gap: 0.4rem;
  padding: 0.5rem 0.75rem;
  border-bottom: 1px solid var(--border);
}

h1 { display: flex; align-items: center; gap: 0.5rem; margin: 0 0.5rem 0 0.25rem; font-size: 1.1rem; }

@media (width < 600px) {
  header { gap: 0.4rem 0.15rem; padding-inline: 0.4rem; }
  header > button:not(.icon) { flex: 1; padding-inline: 0.4rem; }
  h1 { margin: 0; }
  h1 span { font-size: 0; }
}
