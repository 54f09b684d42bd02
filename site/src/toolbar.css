header {
  grid-column: 1 / -1;
  display: flex;
  flex-wrap: wrap;
  align-items: center;
  gap: 0.4rem;
  padding: 0.5rem 0.75rem;
  border-bottom: 1px solid var(--border);
}

h1 { display: flex; align-items: center; gap: 0.5rem; margin: 0 0.5rem 0 0.25rem; font-size: 1.1rem; }
