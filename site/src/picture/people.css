.figure { fill: var(--figure, #fff6e0) }

.name {
  fill: #fff6e0;
  stroke: #0f2236;
  stroke-width: 2px;
  paint-order: stroke;
  font-size: calc(6px * var(--label-size));
  font-weight: 600;
  text-anchor: middle;
}
