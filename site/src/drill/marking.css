.surface-card .spot { grid-column: 2 / -1; width: 100%; height: 18px; margin: 0; --primary: var(--tone) }
.surface-card.unmarked .spot:not(:hover, :focus-visible) { opacity: 0.3 }
li.surface-card button.small[aria-pressed="true"] { border-color: var(--tone); background: var(--tone); color: var(--night) }

/* If a tap changed the hint's height, the page could scroll, and move the picture. */
.marking-hint { min-height: 2lh }
