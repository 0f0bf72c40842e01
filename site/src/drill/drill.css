.whereabouts { display: flex; justify-content: space-between; color: var(--muted-foreground); font-size: 0.8rem }
.whereabouts ol { display: flex; gap: 6px; margin: 0; padding: 0; list-style: none }
.whereabouts li { margin: 0 }
.whereabouts li + li::before { content: "›"; margin-inline-end: 6px; color: var(--muted-foreground) }
.whereabouts [aria-current] { color: var(--primary); font-weight: 700 }
