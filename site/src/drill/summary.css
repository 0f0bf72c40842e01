.totals { display: grid; grid-template-columns: 1fr 1fr; gap: 8px; margin: 0 }
.totals div { display: grid; gap: 2px; padding: 12px 14px; border-radius: 10px; background: var(--raised) }
.totals dt { color: var(--muted-foreground); font-size: 0.85rem }
.totals dd { margin: 0; color: var(--ivory); font: 500 1.9rem/1.1 var(--font-heading) }

.rounds { display: grid; grid-auto-columns: 1fr; grid-auto-flow: column; gap: 6px; margin: 6px 0; padding: 0; list-style: none }
.rounds li { display: grid; justify-items: center; gap: 3px; margin: 0 }
.rounds small { color: var(--muted-foreground) }
.block { width: 100%; height: 16px; border-radius: 3px; background: var(--raised) }
.block.right { background: var(--right) }
.order-right { margin-top: 4px; color: var(--right) }
.order-wrong { margin-top: 4px; color: var(--wrong) }
