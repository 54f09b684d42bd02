.title { flex: 1; width: 8rem; max-width: 16rem; border-color: var(--border); }
