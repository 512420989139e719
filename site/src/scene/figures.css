.coat, .skin, .hair { stroke: #1b1420; stroke-width: 2; stroke-linejoin: round }
.coat { fill: var(--coat) }
.skin { fill: var(--skin) }
.hair { fill: var(--hair) }
.ink { fill: #1b1420 }
.line { fill: none; stroke: #1b1420; stroke-width: 2.2; stroke-linecap: round }
.mark { fill: #1b1420; font-size: 15px }
.portrait { flex: none; border-radius: 7px; background: var(--cream); width: var(--portrait, 32px); height: var(--portrait, 32px) }

.eyes { transform-origin: 0 -8px; animation: blink 5s var(--blink, 0s) infinite }

@keyframes blink { 0%, 96%, 100% { scale: 1 1 } 98% { scale: 1 0.1 } }
