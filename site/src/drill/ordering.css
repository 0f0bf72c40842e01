.ordering { display: grid; gap: 4px }
.ordering .end-label { color: var(--muted-foreground); font-size: 0.72rem; letter-spacing: 0.08em; text-transform: uppercase }
.ordering :global(li) { margin: 0; border: 0; border-radius: 10px; padding: 7px 10px 7px 4px; background: var(--raised) }

.ranked { display: flex; align-items: center; gap: 10px }

.silent { border: 1px dashed var(--rule); background: none }
.why { grid-column: 2 / -1; color: var(--muted-foreground) }
