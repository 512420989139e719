@import "stet/look";

@palette { color: #f6c231; gray: cool }

:root {
  --night: #11141f;
  --panel: #1a1f2e;
  --raised: #272e43;
  --line: #39425e;
  --cream: #f7efdc;
  --dim: #a9b1c9;
  --taxi: #f6c231;
  --breeze: #6fe3f2;
  --alarm: #ff7a70;
  --font-heading: "Rockwell", "Roboto Slab", Georgia, "DejaVu Serif", serif;
  --radius: 10px;
  --glide: 200ms cubic-bezier(0.3, 0.7, 0.3, 1);
}

body, .app { background: var(--night); color: var(--cream) }
dialog { border-color: var(--line); background: var(--panel); color: var(--cream) }

/* These keep clear of the buttons, at the top of the page and under the board. */
.toasts { --toasts-inset: 52px auto auto 50%; translate: -50% 0 }
.toast, dialog.confirm { overflow-wrap: anywhere }

/* What's said of a link is a toast with a button, but the button has no label and no use. */
.toast button:empty { display: none }

@media (prefers-reduced-motion: reduce) {
  *, *::before, *::after { animation: none !important; transition: none !important }
}

/* The stage takes all that the column beside it leaves. */
.page {
  display: grid;
  grid-template:
    "masthead billing" auto
    "stage billing" auto
    "stage tip" auto
    "stage riders" minmax(0, 1fr)
    "stage controls" auto
    / minmax(0, 1fr) 360px;
  gap: 10px 20px;
  box-sizing: border-box;
  max-width: 1560px;
  height: 100dvh;
  min-height: 560px;
  margin: auto;
  padding: 14px 20px 18px;
  background: var(--night);
  color: var(--cream);
}

.first-screen { display: contents }

.masthead { grid-area: masthead; display: flex; align-items: center; gap: 4px }
.masthead h1 { margin: 0 auto 0 0; font-size: 1.9rem; line-height: 1.1; white-space: nowrap }

.masthead button { color: var(--cream) }

.masthead small {
  padding: 0.2em 0.5em;
  border-radius: 5px;
  background: var(--taxi);
  color: var(--night);
  font-size: 0.45em;
  vertical-align: 0.25em;
}

.stage {
  grid-area: stage;
  container-type: inline-size;
  position: relative;
  display: grid;
  grid-template-rows: minmax(0, 1fr) auto;
  min-height: 0;
  overflow: hidden;
  border-radius: 16px;
}

.controls { grid-area: controls }

.billing { grid-area: billing; display: grid; grid-template-columns: 1fr auto; gap: 8px 10px; align-content: start; align-items: center }
.billing hgroup p { margin: 0; color: var(--taxi); font-size: 0.75rem; font-weight: 700; letter-spacing: 0.1em; text-transform: uppercase }
.billing h2 { margin: 0; font-size: 1.3rem; line-height: 1.2 }

/* A title that a player typed keeps its spaces, and may be one long word. */
.gig-title { white-space: pre-wrap; overflow-wrap: anywhere }
.billing h2.long { max-height: 5em; overflow-y: auto; font-size: 0.95rem }

.tip { grid-area: tip; margin: 0; color: var(--dim); font-size: 0.92rem; line-height: 1.4 }
.unsaved { grid-column: 1 / -1; margin: 0; color: var(--alarm); font-size: 0.8rem }

/* The move count is on a taxi's meter. */
.meter { display: flex; gap: 12px; margin: 0; padding: 5px 12px; border: 2px solid var(--line); border-radius: 9px; background: #07080d; text-align: center }
.meter dt { color: var(--dim); font-size: 0.62rem; letter-spacing: 0.1em; text-transform: uppercase }
.meter dd { margin: 0; color: var(--dim); font: 700 1.5rem / 1.1 ui-monospace, "DejaVu Sans Mono", monospace }
.meter div:first-child dd { color: #ff8a5c; text-shadow: 0 0 9px #ff5a2c99 }

/* These are shared by several parts of the drawing. */
svg text { text-anchor: middle; dominant-baseline: central; font-weight: 800 }
.side-glass { stroke: #27466b; stroke-width: 7; stroke-linecap: round; stroke-dasharray: 76 24 }
.floor { fill: #231c26 }

/* Each rider has a color of their own, on the stage and in the list. */
.who-cleo { --coat: #2fd0b0; --skin: #a9683f; --hair: #33202a }
.who-otis { --coat: #5b9dff; --skin: #8d5636 }
.who-hazel { --coat: #b98bff; --skin: #f3cba5; --hair: #23202e; --blink: 1.3s }
.who-dot { --coat: #ff8cc6; --skin: #d99a6c; --hair: #c8502a; --blink: 2.1s }
.who-morty { --coat: #a9d44f; --skin: #f0b896; --hair: #6c6470; --blink: 3.4s }
.who-nana { --coat: #a8dcf5; --skin: #b87a52; --hair: #ecebf2; --blink: 0.6s }
.who-percy { --coat: #d9d2c0; --skin: #f5d2bb; --hair: #d8a93c; --blink: 4.2s }
.who-junior { --coat: #ff9440; --skin: #c98a5c; --blink: 2.8s }
.who-driver { --coat: #4d7a5c; --skin: #d9a273 }
.who-bassist { --coat: #e04b41; --skin: #e0aa7e; --hair: #4a2c1c }
.who-snare { --coat: #c9cfdf }
.who-horn { --coat: #56659e }
.who-charts { --coat: #b5793b }
.who-cake { --coat: #ffb0c8 }
.who-cat { --coat: #86b8a2 }

.dialog-title { display: flex; align-items: center; gap: 12px }
.dialog-title h2 { margin: 0 auto 0 0; font-family: var(--font-heading); font-size: 1.45rem }

/* The masthead needs both columns once the stage is narrower than it is. */
@media (max-width: 66rem) {
  .page { grid-template-areas: "masthead masthead" "stage billing" "stage tip" "stage riders" "stage controls" }
}

/* On a narrow screen, everything is in one column, and the tip and the list come after the buttons. */
@media (max-width: 860px) and (orientation: portrait), (max-width: 640px) {
  .page {
    grid-template: "first-screen" "tip" "riders" / minmax(0, 1fr);
    align-content: start;
    gap: 8px;
    height: auto;
    min-height: 100dvh;
    padding: 0 10px 20px;
  }

  /* The scene gives way to keep the buttons in view, until it would be too small to play on. */
  .first-screen { grid-area: first-screen; display: flex; flex-direction: column; gap: 4px; max-height: max(100dvh, 540px) }
  .stage { grid-template-rows: minmax(0, min(100vw, 56dvh)) auto; margin-inline: -10px; border-radius: 0; font-size: 0.82rem }

  .masthead { gap: 0; margin-bottom: -4px }
  .masthead h1 { font-size: clamp(1rem, 5.2vw, 1.9rem) }
  .masthead button { padding-inline: 8px }
  .billing { row-gap: 4px }
  .billing hgroup p { line-height: 1.2 }
  .billing h2 { font-size: 1.1rem }
  .meter { padding: 1px 10px }
  .meter dt { line-height: 1.2 }
  .meter dd { font-size: 1.1rem; line-height: 1 }
  .controls { --row-gap: 2px; --pad-row: 44px }
  .tip { font-size: 0.85rem; line-height: 1.3 }
}

/* On a phone that's held sideways, the stage stays put while the column beside it scrolls. */
@media (max-height: 559px) and (min-width: 641px) {
  .page {
    grid-template:
      "stage masthead" auto
      "stage billing" auto
      "stage controls" auto
      "stage tip" auto
      "stage riders" 1fr
      / minmax(0, 1fr) 340px;
    height: auto;
    min-height: 100dvh;
    padding: 8px 12px;
  }

  .stage { position: sticky; top: 8px; height: calc(100dvh - 16px); font-size: 0.82rem }
  .masthead h1 { font-size: 1.1rem }
  .masthead .wide-only { display: none }
}
