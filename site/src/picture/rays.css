.ray {
  fill: none;
  stroke: var(--tone);
  stroke-width: 2px;
  stroke-linejoin: round;
  vector-effect: non-scaling-stroke;
}

.arrow, .bounce { fill: var(--tone) }
.angles { fill: var(--tone); opacity: 0.28 }
