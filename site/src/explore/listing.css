.delay { color: var(--tone); font-weight: 700 }

/* The names give way to the figures, which mustn't be cut off. */
.reflections :global(td) { min-width: 0 }

@media (max-width: 359px) {
  .delay .echo-badge { display: block; width: fit-content; margin-inline-start: auto }
}
