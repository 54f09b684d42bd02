#stage {
  display: block;
  width: 100%;
  height: 100%;
  min-height: 0;
  background: var(--paper);
  user-select: none;
  touch-action: none;
}

text { dominant-baseline: central; }
.captions line { stroke: var(--desk-edge); stroke-width: 2; opacity: 0.3; }
.captions text { fill: var(--muted-foreground); }

.lane { stroke: var(--tone); stroke-linecap: round; }
.verdict-works { stroke-width: 19; }
.verdict-blocked { stroke-width: 12; opacity: 0.3; }

.clash { fill: #e0262f; pointer-events: none; }
.clash .glow { opacity: 0.25; }
.clash path { stroke: white; stroke-width: 7; stroke-linecap: round; }

@media (width < 900px) {
  #stage { height: auto; }
}

@media (width < 600px) {
  text { font-size: 1.7em; }
}
