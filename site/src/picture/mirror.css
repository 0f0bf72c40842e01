.mirrored-hall polygon, .guide, .sight-line { stroke: var(--tone); vector-effect: non-scaling-stroke }

.mirrored-hall polygon { fill: var(--tone); fill-opacity: 0.06; stroke-opacity: 0.4; stroke-width: 1px }
.guide { stroke-opacity: 0.3; stroke-width: 1px }
.sight-line { stroke-width: 2px; stroke-dasharray: 0 6; stroke-linecap: round }

.copy { --figure: var(--tone) }
.image circle { fill: var(--tone); fill-opacity: 0.12; stroke: var(--tone); stroke-width: 0.4 }

.image text {
  fill: var(--tone);
  stroke: var(--night);
  stroke-width: 2px;
  paint-order: stroke;
  font-size: 6px;
  font-weight: 600;
  text-anchor: middle;
}

.failure path { stroke: #ff5f52; stroke-width: 1.6; stroke-linecap: round }
