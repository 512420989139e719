/* Only the fields scroll, so the picture, the par and Save stay in view. */
.editor {
  display: grid;
  grid-template: "header header" auto "preview fields" minmax(0, 1fr) / minmax(0, 1fr) min(500px, 54%);
  gap: 10px 16px;
  box-sizing: border-box;
  max-width: 1560px;
  height: 100dvh;
  margin: auto;
  padding: 12px 20px;
}

header { grid-area: header; display: flex; align-items: center; gap: 8px }
h1 { margin: 0 auto 0 0; font-size: clamp(1rem, 4.5vw, 1.6rem); line-height: 1.1; outline: none }

.par { margin: 0; padding: 4px 10px; border: 2px solid var(--line); border-radius: 9px; background: #07080d; color: var(--dim); font-weight: 700; line-height: 1.15; text-align: center }
.par.found { color: #ff8a5c; white-space: nowrap }

.preview { grid-area: preview; display: grid; grid-template-rows: minmax(0, 1fr) auto; overflow: hidden; border-radius: 16px }

/* Its height is fixed, so that the picture doesn't move under a hand that's dragging the bass. */
.remarks { box-sizing: border-box; height: 4.6em; margin: 0; padding: 0.25em 10px; overflow-y: auto; align-content: safe center; background: var(--panel); line-height: 1.3; text-align: center }
.remarks small { font-size: inherit }
.flaw { color: var(--alarm) }
.warning { color: var(--taxi) }

.fields { grid-area: fields; position: relative; display: grid; grid-template-columns: minmax(0, 1fr); align-content: start; gap: 14px; padding: 2px 4px 8px; overflow-y: auto }
.fields label, .fields fieldset { margin: 0 }

.fields :global(.multi-select), .fields :global(select), .fields input { background-color: var(--night) }

.cabs { display: flex; flex-wrap: wrap; gap: 6px }
.cabs [aria-pressed="true"] { border-color: var(--taxi); background: var(--taxi); color: var(--night) }

@media (max-width: 860px) and (orientation: portrait), (max-width: 640px) and (min-height: 480px) {
  .editor { grid-template: "header" auto "preview" 46dvh "fields" minmax(0, 1fr) / minmax(0, 1fr); gap: 6px; padding: 6px 8px 0 }

  /* There's room for the par on two lines, so that the picture doesn't jump after a drop. */
  header { min-height: 44px }
  h1 { flex-shrink: 9; min-width: 2.8em; line-height: 1 }
  .par { padding: 4px }

  .preview { margin-inline: -8px; border-radius: 0 }
  .par, .remarks { font-size: 0.82rem }
}

@media (max-height: 479px) {
  .editor { gap: 6px 10px; padding: 6px 10px }
  .par, .remarks { font-size: 0.82rem }
}
