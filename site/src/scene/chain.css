.chain { pointer-events: none }
.chain.past { opacity: 0; animation: fade 1500ms ease-in }

.ghost { fill: #ffffff24; stroke: #fff; stroke-width: 3; stroke-dasharray: 8 7 }
.refused .ghost { fill: #ff7a7024; stroke: var(--alarm) }

.casing, .shaft { fill: none; stroke-linecap: round }
.casing { stroke: #fff; stroke-width: 12 }
.shaft { stroke: var(--coat); stroke-width: 7 }
.head { fill: var(--coat); stroke: #fff; stroke-width: 2.5; stroke-linejoin: round }
.arrow { filter: drop-shadow(0 0 3px #000) }

.protest path { fill: #c62f2a; stroke: #fff; stroke-width: 2.5 }
.protest text { fill: #fff; font-size: 17px }

@keyframes fade { 0%, 50% { opacity: 1 } }
