.shade { opacity: 0.35 }
.tires { fill: #0a0b10 }
.paint { fill: var(--taxi); stroke: #b9860f; stroke-width: 3 }
.chrome { fill: #c5cbdc }
.glass { fill: #27466b }
.sign { fill: var(--taxi); font-size: 23px; letter-spacing: 2px }

.cushion { fill: #8f3440 }
.seam { stroke: #7a2a37; stroke-width: 2.5; stroke-linecap: round }
.seatback { fill: #cf6a66; stroke: #3d1420; stroke-width: 2; transition: width 250ms, opacity 250ms }
.seatback.folds { fill: url(#stripes) }
.folded .cushion { fill: #3a3340 }
.folded .seam { stroke: none }
.folded .seatback { width: 90px; opacity: 0.22 }
