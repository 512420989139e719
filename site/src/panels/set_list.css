.set-list { width: min(720px, 100% - 24px); max-width: none }
.total { margin: 0; color: var(--dim) }
ol { display: grid; grid-template-columns: repeat(auto-fill, minmax(200px, 1fr)); gap: 8px; margin: 14px 0 0; padding: 0; list-style: none }
li { margin: 0 }
