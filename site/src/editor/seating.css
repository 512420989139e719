.grip { fill: transparent; cursor: grab }
.grip.held { cursor: grabbing }
.landing, .lifted { pointer-events: none }
.landing { fill: #fff3; stroke: #fff; stroke-width: 7 }
.lifted { filter: drop-shadow(0 6px 6px #000c) }
