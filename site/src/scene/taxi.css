.paint { fill: var(--taxi); stroke: #b9860f; stroke-width: 3 }
.chrome { fill: #c5cbdc }
.glass { fill: #27466b }
.side-glass { stroke: #27466b; stroke-width: 7; stroke-linecap: round; stroke-dasharray: 76 24 }
.floor { fill: #231c26 }
.tread { stroke: #6f6878; stroke-width: 2.5 }

text { text-anchor: middle; dominant-baseline: central; font-weight: 800 }
.sign { fill: var(--taxi); font-size: 23px; letter-spacing: 2px }

.door { cursor: pointer; transition: transform 260ms ease-in }
.door.open { transform: rotate(-90deg) scaleX(0.9) }
.door.sliding.open { transform: translate(196px, 15px) }
.door.sliding.back.open { transform: translate(-196px, 15px) }
.reach { fill: transparent }
.leaf { stroke: #6b4c05 }
.door:hover .leaf { stroke: #fff }

.window rect { fill: #123b4a }
.window path { stroke: var(--breeze); stroke-width: 6; stroke-linecap: round }
.window text { fill: var(--breeze); font-size: 14px }
.window { filter: drop-shadow(0 0 7px var(--breeze)) }

.cushion { fill: #8f3440 }
.seam { stroke: #7a2a37; stroke-width: 2.5; stroke-linecap: round }
.seatback { fill: #cf6a66; stroke: #3d1420; stroke-width: 2; transition: width 250ms, opacity 250ms }
.seatback.folds { fill: url(#stripes) }
.folded .cushion { fill: #3a3340 }
.folded .seam { stroke: none }
.folded .seatback { width: 90px; opacity: 0.22 }
