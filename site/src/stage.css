#stage {
  display: block;
  width: 100%;
  height: 100%;
  min-height: 0;
  background: var(--paper);
  user-select: none;
}

text { dominant-baseline: central; }
.captions line { stroke: var(--desk-edge); stroke-width: 2; opacity: 0.3; }
.captions text { fill: var(--muted-foreground); }

.lane { stroke: var(--tone); stroke-linecap: round; }
.verdict-works { stroke-width: 19; }
.verdict-blocked { stroke-width: 12; opacity: 0.3; }

.padlock { fill: var(--foreground); pointer-events: none; }
.padlock circle { fill: var(--paper); stroke: var(--tone); stroke-width: 5; }
.padlock path { fill: none; stroke: var(--foreground); stroke-width: 6; }

.clash { fill: #e0262f; pointer-events: none; }
.clash .glow { opacity: 0.25; }
.clash path { stroke: white; stroke-width: 7; stroke-linecap: round; }

.partway {
  position: absolute;
  inset: auto 0.75rem 0.5rem auto;
  max-width: 45%;
  margin: 0;
  padding: 0.3rem 0.7rem;
  border: 1px solid var(--border);
  border-radius: 0.5rem;
  background: var(--background);
  overflow-wrap: anywhere;
}

@media (width < 900px) {
  /* Screens can cover all of the floor, so over 40 px is left to swipe on: beside, above or below. */
  #stage { height: auto; max-width: max(100% - 44px, (100svh - 90px) * var(--aspect)); }
  .partway { position: static; max-width: none; margin: 0.5rem; }
}

@media (width < 600px) {
  text { font-size: 1.7em; }
}
