.sign { stroke: var(--night); stroke-width: 0.4 }
.clear { fill: var(--right) }
.echo { fill: var(--echo) }
.cut_off { fill: var(--night); stroke: var(--ivory); stroke-width: 0.9 }

.aside { opacity: 0.45 }
.underline { fill: #ffd970; stroke: var(--night); stroke-width: 0.4 }

.counts { display: flex; justify-content: space-evenly; align-items: center; height: var(--bar-height); margin: 0; padding: 0; border-bottom: 1px solid var(--rule); list-style: none }
.counts li { display: flex; align-items: baseline; gap: 6px; margin: 0; color: #c3cddd; white-space: nowrap }
.counts svg { height: 22px }
.counts b { min-width: 2ch; color: var(--ivory); font-size: 1.3rem; font-variant-numeric: tabular-nums }
