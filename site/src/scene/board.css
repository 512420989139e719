.board { display: block; width: 100%; height: 100%; user-select: none; touch-action: none }

.leaving .ride { animation: pull-away 1500ms cubic-bezier(0.6, -0.08, 0.9, 0.5) 450ms forwards }
.runner { opacity: 0; animation: chase 3200ms linear 1100ms, stride 260ms ease-in-out 1100ms 13 }

@keyframes pull-away { to { translate: 1900px -60px } }
@keyframes chase { from { opacity: 1; translate: -500px 0 } to { opacity: 1; translate: 1500px 0 } }
@keyframes stride { from, to { rotate: 6deg } 50% { rotate: 18deg; scale: 1.08 } }
