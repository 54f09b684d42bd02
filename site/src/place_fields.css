.fields.position, .readings { grid-template-columns: repeat(2, minmax(0, 4fr)) repeat(2, minmax(0, 3fr)); }
.row { --gap: 0.5rem; margin-top: 0.6rem; }

.readings { display: grid; gap: 0.5rem; margin: 0.6rem 0 0; }
.readings div { display: block; }
dt { font-size: 0.75rem; font-weight: 400; color: var(--muted-foreground); white-space: nowrap; }
dd { margin: 0; font-weight: 600; font-variant-numeric: tabular-nums; }
