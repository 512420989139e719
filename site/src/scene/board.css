.board { display: block; width: 100%; height: 100%; user-select: none }
.bass { transition: transform var(--glide); filter: drop-shadow(0 0 6px #000a) }
