.naming { display: flex; gap: 0.5rem; }
.naming input { flex: 1; min-width: 0; }

.fitted { grid-template-rows: auto 1fr; }
.fitted input { align-self: center; }

.load { grid-column: span 2; align-self: end; display: flex; align-items: center; gap: 0.6rem; margin: 0 0 0.3rem; font-size: 0.8rem; }
.load.danger { --tone: var(--destructive); }
.track { flex: 1; height: 0.4rem; border-radius: 1rem; overflow: hidden; background: var(--muted); }
.track span { display: block; height: 100%; background: var(--tone); }
