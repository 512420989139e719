.controls { display: grid; grid-template-columns: auto 1fr; gap: var(--row-gap, 8px) 12px }
.pad { display: grid; grid-template-columns: repeat(3, 52px); grid-auto-rows: var(--pad-row, 46px); gap: 6px }
.doors { display: grid; grid-auto-rows: 1fr; gap: 6px }
.tools { grid-column: 1 / -1; display: flex; gap: 4px }
.tools button { flex: 1 }

.pad button, .doors button {
  height: auto;
  padding: 0 8px;
  border: 0;
  background: var(--raised);
  color: var(--cream);
  font-weight: 600;
  box-shadow: 0 3px 0 #0b0d16;
  touch-action: manipulation;
}

.pad button:hover:enabled, .doors button:hover:enabled { background: var(--line) }
.pad button:active:enabled, .doors button:active:enabled { translate: 0 2px; box-shadow: none }
.pad :global(svg) { width: 22px; height: 22px }
.pad .pivot, .doors button { color: var(--taxi) }
.doors button { white-space: normal; line-height: 1.2 }
.doors .shut { color: var(--dim) }
.controls button.hinted { box-shadow: 0 0 0 3px var(--breeze), 0 0 16px var(--breeze) }

/* A high-contrast theme draws no shadows. */
@media (forced-colors: active) { .controls button.hinted { border: 3px solid Highlight } }
