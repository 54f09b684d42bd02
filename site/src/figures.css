.miniature { display: block; width: 100%; }
.wall { fill: var(--wall); }
.desk { fill: var(--desk); stroke: var(--desk-edge); stroke-width: 4; }
.artist { fill: var(--wall); stroke: var(--paper); stroke-width: 6; }
.foot { fill: color-mix(in oklab, var(--tone) 70%, black); }
.links line { stroke-linecap: round; }
.link-edge { stroke: var(--tone); }
.link-face { stroke: color-mix(in oklab, var(--tone) 38%, var(--paper)); }
.joint { fill: var(--paper); stroke: var(--tone); stroke-width: 6; }
.display { opacity: 0.86; }
.case { fill: light-dark(#232833, #0b0d12); stroke: var(--outline, var(--tone)); stroke-width: 5; }
.glass { fill: color-mix(in oklab, var(--tone) 62%, light-dark(white, #ccc)); }
.wanted { fill: #e0262f18; stroke: #e0262f; stroke-width: 5; stroke-dasharray: 16 12; }
.miniature .wanted { stroke-width: 12; stroke-dasharray: 36 24; }
