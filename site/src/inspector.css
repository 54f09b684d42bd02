aside { width: 21.5rem; overflow-y: auto; border-left: 1px solid var(--border); }
section { padding: 0.75rem 1rem; }
section + section { border-top: 1px solid var(--border); }
header { display: flex; align-items: center; justify-content: space-between; }

.screen-tabs { flex-wrap: wrap; row-gap: 0; }
.screen-panel { margin: 0; padding: 0.6rem 0 0; }
.screen-name { max-width: 12rem; overflow: hidden; text-overflow: ellipsis; }
.screen-name::before {
  content: "";
  display: inline-block;
  width: 0.6rem;
  height: 0.6rem;
  margin-right: 0.35rem;
  border-radius: 50%;
  background: var(--tone);
}

@media (width < 900px) {
  aside { width: auto; border-left: 0; border-top: 1px solid var(--border); }
}
