.fitting-sheet { width: min(56rem, 100vw - 2rem); max-width: none; }
figcaption, .fitting-sheet :global(td.wrap) { overflow-wrap: anywhere; }
h2 { font-size: 1.3rem; }
.drawings { display: grid; grid-template-columns: repeat(auto-fill, minmax(min(14rem, 100%), 1fr)); gap: 1rem; margin-top: 0.5rem; }
.switching { margin-top: 1.25rem; }
.switching p { margin: 0.2rem 0 0; }
.key { display: flex; flex-wrap: wrap; gap: 0.2rem 1.25rem; margin: 1.25rem 0 0; padding: 0; list-style: none; break-after: avoid; }
.key li { display: flex; align-items: center; gap: 0.4rem; margin: 0; color: var(--foreground); }
.key svg { flex: none; width: 1.25rem; overflow: visible; fill: var(--tone); }
.missed svg { fill: #e0262f18; stroke: #e0262f; stroke-width: 1.5; stroke-dasharray: 4 2; }
figure { margin: 0; break-inside: avoid; }
.picture { border-radius: 0.5rem; overflow: hidden; background: var(--paper); }
figcaption { margin-top: 0.4rem; color: var(--foreground); }
figcaption p { margin: 0.2rem 0 0; }

@media print {
  /* Padding at its end could spill onto a page of its own. */
  .fitting-sheet { width: auto; padding-bottom: 0; }
  footer { display: none; }
}
