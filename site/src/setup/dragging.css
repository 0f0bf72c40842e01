/* Chromium ignores touch-action on a shape that's inline. */
.grip { display: block; touch-action: none }
.grip { fill: #fff6e010; stroke: #fff6e066; stroke-width: 0.5; stroke-dasharray: 1.5 1.5; cursor: grab }
.grips:hover .aimed-at { fill: #fff6e026 }
.grips:active, .grips:active .grip { cursor: grabbing }
