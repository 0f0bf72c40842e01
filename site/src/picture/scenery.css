.stone { fill: #6d6250 }
.hatching { stroke: #8d8068; stroke-width: 0.9 }
.ground { fill: #070e19 }
.minaret { fill: #111e33 }
.finial { fill: #d9b970 }

.solid, .air {
  stroke: #cdbb96;
  stroke-width: 1px;
  stroke-linejoin: round;
  vector-effect: non-scaling-stroke;
}

.arch { fill: none; stroke: #9fd0e01f; stroke-width: 0.7 }
.window { fill: #9fd0e014 }
.column { stroke: #9fd0e01c; stroke-width: 2 }

.scale-bar path { fill: none; stroke: #7f8ca3; stroke-width: 0.5 }
.scale-bar text { fill: #93a0b6; font-size: 6px }
