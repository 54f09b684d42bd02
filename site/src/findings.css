h2 span { display: flex; align-items: center; gap: 0.4rem; }
ul { display: grid; gap: 0.35rem; margin: 0.5rem 0 0; padding: 0; list-style: none; }
li { margin: 0; padding-left: 0.6rem; border-left: 3px solid var(--destructive); }
p { margin-top: 0.5rem; }
.sentence { height: auto; white-space: normal; text-align: start; }
