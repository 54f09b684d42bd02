.arrangements {
  display: flex;
  align-items: center;
  gap: 0.5rem;
  padding: 0.5rem 0.75rem;
  border-bottom: 1px solid var(--border);
}

.arrangements :global([role="tablist"]) { gap: 0.5rem; min-width: 0; margin: 0; border: 0; box-shadow: none; }

.arrangements :global([role="tab"]) {
  flex: 0 1 auto;
  min-width: 0;
  gap: 0.6rem;
  height: auto;
  margin: 0;
  padding: 0.3rem 0.8rem 0.3rem 0.3rem;
  border: 1px solid var(--border);
  border-radius: 0.6rem;
  box-shadow: none;
}

.arrangements :global([role="tab"][aria-selected="true"]) {
  border-color: var(--foreground);
  box-shadow: inset 0 0 0 1px var(--foreground);
}

/* Its size is fixed, so that the stage below never moves during a drag. */
.thumbnail { display: flex; width: 4.75rem; height: 2.75rem; border-radius: 0.35rem; overflow: hidden; background: var(--paper); }
.words { display: grid; min-width: 4.5rem; text-align: start; line-height: 1.3; }
.arrangements > :global(button) { flex: none; }
.words > * { overflow: hidden; text-overflow: ellipsis; }

/* When room is short, the thumbnails go, so that every tab stays in view. */
.many .thumbnail { width: 0; }

@media (width < 900px) {
  .arrangements :global([role="tablist"]) { flex: 1; display: grid; grid-template-columns: repeat(auto-fit, minmax(5.5rem, 1fr)); gap: 0.3rem; }
  .arrangements :global([role="tab"]) { gap: 0; padding: 0 0.4rem; }
  .thumbnail { width: 0; }
}
