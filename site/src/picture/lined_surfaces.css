.backing, .ribs { fill: none; stroke-width: 4 }
.backing { stroke: #3a1f73 }
.ribs { stroke: var(--lining); stroke-dasharray: 1.8 1.2 }
