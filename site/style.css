@import "stet/look";

@palette { color: #0d8a8a; gray: neutral; buttons: ink }

:root {
  --font-size: 0.875rem;
  --spacing: 3.5px;
  --paper: light-dark(#f6f5f1, #16181d);
  --wall: light-dark(#d6d4ce, #33363e);
  --desk: light-dark(#f0e2c8, #37312a);
  --desk-edge: light-dark(#bfa577, #776750);
}

/* Each screen has a color of its own, and red is kept for problems. */
.tone-0 { --tone: light-dark(#087f80, #3cc9c4); }
.tone-1 { --tone: light-dark(#6b4fd0, #ab97ff); }
.tone-2 { --tone: light-dark(#a86400, #f0b04a); }
.tone-3 { --tone: light-dark(#1a6fd1, #6ab2ff); }

section h2 { margin: 0; font-size: 0.95rem; }
h3 { margin: 0.8rem 0 0; font-size: 0.875rem; }
h2, h3, li { overflow-wrap: anywhere; }

.fields { display: grid; grid-template-columns: repeat(3, minmax(0, 1fr)); gap: 0.4rem 0.5rem; margin-top: 0.4rem; }
.fields label { gap: 0.1rem; margin: 0; font-size: 0.75rem; font-weight: 400; color: var(--muted-foreground); }
.fields :is(input:not([type=checkbox]), select) { width: 100%; min-width: 0; color: var(--foreground); }
.fields input { appearance: textfield; }
.fields input::-webkit-inner-spin-button { display: none; }
.fields .input:has(:invalid) { border-color: var(--destructive); }
