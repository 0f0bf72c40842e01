.pin { transform: scale(var(--label-size)) }

.highlight, .normal { fill: none; stroke: var(--tone); vector-effect: non-scaling-stroke }
.highlight { stroke-width: 4px; stroke-linecap: round }
.normal { stroke-width: 1px; stroke-dasharray: 7 5; opacity: 0.7 }

.tag circle { fill: var(--tone); stroke: var(--night); stroke-width: 0.8 }
.tag text { fill: var(--night); font-size: 6.2px; font-weight: 700; text-anchor: middle }
.tag.ruled-out circle { fill: var(--night); stroke: var(--tone); stroke-dasharray: 1.6 1.2 }
.tag.ruled-out text { fill: var(--tone) }

.mark circle { fill: var(--night); fill-opacity: 0.6; stroke: var(--ivory); stroke-width: 1.1 }
