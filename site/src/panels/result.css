.result {
  position: absolute;
  inset: 0;
  box-sizing: border-box;
  width: min(400px, 100% - 24px);
  height: fit-content;
  margin: auto;
  padding: 22px 24px;
  border: 2px solid var(--taxi);
  border-radius: 16px;
  background: var(--panel);
  box-shadow: 0 18px 60px #000a;
  text-align: center;
  animation: appear 350ms ease-out 1500ms backwards;
}

.result h2 { margin: 0; font-family: var(--font-heading); font-size: 1.45rem }
.result p { margin: 8px 0 0 }
.farewell { color: var(--dim); font-style: italic }
.result .row { justify-content: center; margin-top: 18px }
.result :global(.stars) { gap: 6px; font-size: 2.4rem }

@keyframes appear { from { opacity: 0; translate: 0 16px; pointer-events: none } }
