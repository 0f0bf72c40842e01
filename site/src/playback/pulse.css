.controls { position: absolute; top: 10px; left: 10px; display: flex; flex-wrap: wrap; align-items: center; gap: 6px }
.clock { padding: 2px 8px; border-radius: 6px; background: #08101dcc; color: var(--ivory); font-size: 0.85rem; font-variant-numeric: tabular-nums }

.pulse circle { fill: white; stroke: var(--tone); stroke-width: 1.4; filter: drop-shadow(0 0 2px var(--tone)) }
.twin circle, .ripple circle { fill: none; stroke: var(--tone); stroke-width: 1 }

@media (max-width: 600px) {
  .controls { position: static; padding: 4px }
}
