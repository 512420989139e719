.your-gigs { margin-top: 18px; outline: none }
header { display: flex; align-items: center; justify-content: space-between; gap: 12px }
h3 { margin: 0; font-family: var(--font-heading); font-size: 1.15rem }
p { margin: 8px 0 0 }
ul { display: grid; grid-template-columns: repeat(auto-fill, minmax(200px, 1fr)); gap: 8px; margin: 10px 0 0; padding: 0; list-style: none }
li { display: grid; grid-template: 1fr / minmax(0, 1fr); margin: 0; border-radius: 10px; background: var(--night) }
.actions { display: flex; justify-content: space-between; padding: 2px }
.actions button { padding-inline: 8px }
label { margin: 0; padding: 0 8px 8px; font-size: 0.8rem }
