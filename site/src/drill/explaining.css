.mirror { animation: appear 0.9s }

.subject { color: var(--tone) }

.cards li { margin: 0 }
button.surface-card { width: 100%; border: 1px solid transparent; font-weight: 400; text-align: start; cursor: pointer }
button.surface-card:hover { background: #1e2f4a }
button.surface-card[aria-pressed="true"] { border-color: var(--tone); background: #1e2f4a }

.delay { display: flex; align-items: center; gap: 8px; font-variant-numeric: tabular-nums }

.bar { position: relative; display: flex; grid-column: 2 / -1; height: 6px; margin: 3px 0 }
.outward, .back { background: var(--tone) }
.outward { border-radius: 3px 0 0 3px }
.back { border-radius: 0 3px 3px 0; opacity: 0.45 }
.tick { position: absolute; top: -3px; width: 2px; height: 12px; background: white }
.tick.late { background: var(--echo) }
