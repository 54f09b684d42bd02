.naming { display: flex; gap: 0.5rem; }
.naming input { flex: 1; min-width: 0; }

.load { display: flex; align-items: center; gap: 0.6rem; margin: 0.5rem 0 0; font-size: 0.8rem; }
.load.danger { --tone: var(--destructive); }
.track { flex: 1; height: 0.4rem; border-radius: 1rem; overflow: hidden; background: var(--muted); }
.track span { display: block; height: 100%; background: var(--tone); }
