.board { display: block; width: 100%; height: 100%; user-select: none }
.bass { transition: transform var(--glide); filter: drop-shadow(0 0 6px #000a) }
.rebuffed { animation: rebuff 320ms }

@keyframes rebuff { 20% { rotate: 4deg } 50% { rotate: -3deg } 80% { rotate: 1.5deg } }
