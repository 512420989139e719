.lineup { display: grid; grid-template-columns: minmax(0, 1fr); gap: 6px; min-width: 0; margin: 0; outline: none }

.entry {
  display: grid;
  grid-template: "portrait name start remove" "choices choices choices choices" / auto minmax(0, 1fr) auto auto;
  flex: 1;
  align-items: center;
  gap: 4px 8px;
  min-width: 0;
  padding: 2px 0 2px 8px;
  border-left: 4px solid var(--coat);
}

.entry select { grid-area: start; width: auto }
.entry > button { grid-area: remove }
.choices { grid-area: choices; min-width: 0 }

.lineup :global(ul > li:has(.entry)) { background: var(--panel) }

.waiting-list { --portrait: 22px; display: flex; flex-wrap: wrap; gap: 6px }

/* A high-contrast theme leaves the handles their cream, even on white. */
@media (forced-colors: active) { .lineup :global(.sortable-handle) { color: CanvasText } }
