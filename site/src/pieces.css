/* A finger drags a piece, and scrolls the page from anywhere else. An inline <g> ignores touch-action. */
.piece { display: block; touch-action: none; cursor: grab; outline: none; }
.piece:active { cursor: grabbing; }
.piece.fitted { cursor: not-allowed; }
.piece:hover { filter: drop-shadow(0 0 8px var(--tone)); }
.piece:focus-visible { filter: drop-shadow(0 0 6px var(--tone)) drop-shadow(0 0 16px var(--tone)); }
.inert { pointer-events: none; }
.margin { fill: transparent; }

text {
  fill: var(--foreground);
  stroke: var(--desk);
  stroke-width: 8;
  stroke-linejoin: round;
  paint-order: stroke;
  font-weight: 600;
  text-anchor: middle;
  dominant-baseline: central;
}

text.on-glass { fill: #0b0d12; stroke: none; }
.overloaded { --outline: #e0262f; }
.overloaded text { fill: var(--destructive); stroke: var(--paper); }

.knob { fill: var(--paper); }
.knob, .turn-handle path { stroke: var(--tone); stroke-width: 4.5; stroke-linecap: round; }
.turn-handle path { fill: none; }
