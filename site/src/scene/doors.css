.tread { stroke: #6f6878; stroke-width: 2.5 }

.door { cursor: pointer; transition: transform 260ms ease-in }
.door.open { transform: rotate(-90deg) scaleX(0.9) }
.door.sliding.open { transform: translate(196px, 15px) }
.door.sliding.back.open { transform: translate(-196px, 15px) }

/* There's only the trunk behind this one, so it telescopes to fit. */
.door.sliding.back.rearmost.open { transform: translate(-198px, 15px) scaleX(0.47) }

.reach { fill: transparent }
.leaf { fill: var(--taxi); stroke: #6b4c05; stroke-width: 3 }
.door:hover .leaf { stroke: #fff }

.window rect { fill: #123b4a }
.window path { stroke: var(--breeze); stroke-width: 6; stroke-linecap: round }
.window text { fill: var(--breeze); font-size: 14px }
.window { filter: drop-shadow(0 0 7px var(--breeze)) }
