.ticket {
  display: grid;
  grid-template-columns: auto 1fr;
  align-content: start;
  gap: 4px 8px;
  width: 100%;
  height: 100%;
  padding: 12px;
  border: 2px solid transparent;
  border-radius: 10px;
  background: var(--raised);
  text-align: start;
}

.ticket:hover { background: var(--line) }
.ticket[aria-current="true"] { border-color: var(--taxi) }
.ticket b { grid-column: 1 / -1 }
.ticket small { color: var(--dim); text-align: end }
.under-way { grid-column: 1 / -1; color: var(--breeze); font-size: 0.85em }
.ticket :global(.stars > :not(.earned)) { color: #58627f }

/* A high-contrast theme leaves the current ticket its background. */
@media (forced-colors: active) {
  .ticket[aria-current="true"] { color: var(--cream) }
}
