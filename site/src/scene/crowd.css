.rider { transition: transform 280ms ease-in-out var(--delay); cursor: help }
.size { transition: scale 280ms var(--delay) }
.bounce { translate: 0 -3px }
.hopping .bounce { animation: hop 300ms ease-in-out var(--delay) }
.on-lap .size { scale: 0.58 }

.letter { pointer-events: none }
.letter rect { fill: #16121b }
.letter text { fill: var(--cream); font-size: 17px }
.letter.down { opacity: 0.35 }

.tag > rect { fill: var(--cream); stroke: #1b1420; stroke-width: 1.5 }
.lap rect { fill: var(--coat) }
.lap text { fill: #1b1420; font-size: 14px }

.rank { pointer-events: none }
.rank rect { fill: none; stroke: var(--coat); stroke-width: 5 }
.rank circle { fill: #fff; stroke: var(--coat); stroke-width: 5 }
.rank text { fill: #1b1420; font-size: 22px }

@keyframes hop { 50% { scale: 1.28; rotate: -8deg } }
