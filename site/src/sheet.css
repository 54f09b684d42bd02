.fitting-sheet { width: min(56rem, 100vw - 2rem); max-width: none; }
h2 { font-size: 1.3rem; }
.drawings { display: grid; grid-template-columns: repeat(auto-fill, minmax(14rem, 1fr)); gap: 1rem; margin-top: 1.25rem; }
figure { margin: 0; break-inside: avoid; }
.picture { border-radius: 0.5rem; overflow: hidden; background: var(--paper); }
figcaption { margin-top: 0.4rem; color: var(--foreground); }
figcaption p { margin: 0.2rem 0 0; }

@media print {
  .fitting-sheet { width: auto; }
  footer { display: none; }
}
