.bass { transition: transform var(--glide); cursor: grab }
.bass.held { transition-duration: 60ms; cursor: grabbing }
.wood { filter: drop-shadow(0 0 6px #000a); pointer-events: none }
.handle, .shape { fill: transparent }

.swivel { fill: none; stroke: #fff; stroke-width: 4; stroke-linecap: round; stroke-linejoin: round; opacity: 0; transition: opacity 200ms }
.swivel.invited, .bass:hover .swivel { opacity: 0.75 }

.rebuffed { animation: rebuff 320ms }

@keyframes rebuff { 20% { rotate: 4deg } 50% { rotate: -3deg } 80% { rotate: 1.5deg } }
