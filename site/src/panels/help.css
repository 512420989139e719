.help { width: min(860px, 100% - 24px); max-width: none }
.halves { display: flex; flex-wrap: wrap; gap: 0 32px; line-height: 1.45 }
.halves > :first-child { flex: 3 1 320px }
.halves > :last-child { flex: 2 1 240px }
p { margin: 12px 0 }
ul { margin: 0; padding-left: 20px }
li { margin: 7px 0 }
b { color: var(--taxi) }
