.result {
  position: absolute;
  inset: 0;
  box-sizing: border-box;
  width: min(400px, 100% - 24px);
  height: fit-content;
  margin: auto;
  padding: 22px 24px;
  border: 2px solid var(--taxi);
  border-radius: 16px;
  background: var(--panel);
  box-shadow: 0 18px 60px #000a;
  text-align: center;
  animation: appear 350ms ease-out 1500ms backwards;
}

.result h2 { margin: 0; font-family: var(--font-heading); font-size: 1.45rem }
.result p { margin: 8px 0 0 }
.farewell { color: var(--dim); font-style: italic }
.result .row { justify-content: center; margin-top: 18px }

.stars { display: inline-flex; color: var(--line) }
.stars :global(svg) { width: 1em; height: 1em; fill: currentColor }
.earned { color: var(--taxi) }
.result .stars { gap: 6px; font-size: 2.4rem }

.set-list { width: min(720px, 100% - 24px); max-width: none }
.total { margin: 0; color: var(--dim) }
ol { display: grid; grid-template-columns: repeat(auto-fill, minmax(200px, 1fr)); gap: 8px; margin: 14px 0 0; padding: 0; list-style: none }
li { margin: 0 }

.ticket {
  display: grid;
  grid-template-columns: auto 1fr;
  align-content: start;
  gap: 4px 8px;
  width: 100%;
  height: 100%;
  padding: 12px;
  border: 2px solid transparent;
  border-radius: 10px;
  background: var(--raised);
  text-align: start;
}

.ticket:hover { background: var(--line) }
.ticket[aria-current="true"] { border-color: var(--taxi) }
.ticket b { grid-column: 1 / -1 }
.ticket small { color: var(--dim); text-align: end }
.under-way { grid-column: 1 / -1; color: var(--breeze); font-size: 0.85em }
.ticket .stars > :not(.earned) { color: #58627f }

/* A high-contrast theme gives every star one color, and leaves the current ticket its background. */
@media (forced-colors: active) {
  .stars > :not(.earned) :global(svg) { fill: none }
  .ticket[aria-current="true"] { color: var(--cream) }
}

@keyframes appear { from { opacity: 0; translate: 0 16px; pointer-events: none } }
