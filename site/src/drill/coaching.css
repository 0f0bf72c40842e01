p.note {
  padding: 8px 12px;
  border-radius: 10px;
  background: color-mix(in srgb, var(--accent-colour) 13%, transparent);
  font-size: 0.9rem;
  --accent-colour: var(--primary);
}

.note b { color: var(--accent-colour) }
p.note.shown { --accent-colour: var(--wrong) }
p.note.avoided { --accent-colour: var(--right) }

h3 { margin: 0 6px -6px; color: var(--muted-foreground); font-size: 0.72rem; font-weight: 500; letter-spacing: 0.08em; text-transform: uppercase }

.standings { display: grid; grid-template-columns: repeat(3, 1fr); gap: 10px; margin: 0; padding: 0 6px; font-size: 0.8rem }
.standings div { display: grid; align-content: space-between; gap: 2px; padding-top: 6px; border-top: 3px solid var(--state, var(--rule)) }
.standings dt { color: var(--muted-foreground); font-size: inherit; line-height: 1.25 }
.standings dd { margin: 0; color: var(--state, var(--muted-foreground)); font-weight: 600 }

.standing-clear, .standing-overcome { --state: var(--right) }
.standing-suspected, .standing-improving { --state: var(--primary) }
.standing-noticed { --state: var(--wrong) }
