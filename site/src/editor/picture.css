.scenery, .wood { pointer-events: none }
.wood { filter: drop-shadow(0 0 6px #000a) }
.handle { fill: transparent; cursor: grab }
.handle.held { cursor: grabbing }
