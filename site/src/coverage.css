header { display: flex; flex-wrap: wrap; align-items: center; gap: 0.3rem 0.5rem; min-height: 1.8rem; }
button { border-color: var(--tone); color: var(--tone); font-weight: 600; }

.strips {
  display: grid;
  grid-template-columns: fit-content(8rem) minmax(0, 1fr);
  align-items: center;
  gap: 0 0.75rem;
  margin-top: 0.4rem;
  font-size: 0.8rem;
}

.strips > span { overflow: hidden; text-overflow: ellipsis; white-space: nowrap; }
svg { width: 100%; height: 0.8rem; overflow: visible; }
rect { fill: var(--swatch); }
line { stroke: var(--foreground); stroke-width: 2; vector-effect: non-scaling-stroke; }
.verdict-works { --swatch: var(--tone); }
.verdict-blocked { --swatch: color-mix(in oklab, var(--tone) 35%, var(--background)); }
.verdict-out_of_reach { --swatch: var(--muted); }

.edges { grid-column: 2; display: flex; text-align: center; }
.edges span { flex-basis: 0; min-width: 0; white-space: nowrap; }

.legend { display: flex; flex-wrap: wrap; gap: 0 1rem; margin: 0.2rem 0 0; font-size: 0.8rem; }
.legend span { display: flex; align-items: center; gap: 0.35rem; }
.legend span::before { content: ""; width: 0.9rem; height: 0.7rem; background: var(--swatch); }
.legend .now::before { width: 2px; background: var(--foreground); }
