.riders { grid-area: riders; display: flex; flex-direction: column; min-height: 0 }
h3 { margin: 0 0 4px; color: var(--dim); font-size: 0.7rem; letter-spacing: 0.1em; text-transform: uppercase }
ul, ol { margin: 0; padding: 0; list-style: none }
ul { position: relative; display: grid; grid-auto-rows: minmax(20px, 52px); gap: 3px; min-height: 0; overflow-y: auto }

/* A row gives way in a short window, and its pictures shrink with it. */
ul > li {
  --portrait: min(32px, 100cqh - 2px);
  container-type: size;
  display: flex;
  align-items: center;
  gap: 8px;
  margin: 0;
  padding: 0 8px 0 6px;
  border-left: 4px solid var(--coat);
  border-radius: 8px;
  background: var(--panel);
  cursor: help;
}

ul > .singled-out { background: var(--raised) }
.name { flex: 1; min-width: 0; white-space: nowrap }
.name small { margin-left: 6px; color: var(--dim) }

ol, .wish { display: flex; align-items: center; margin: 0 }
.wish + .wish::before { content: "›" / ""; padding: 0 4px; color: var(--dim) }

.chip {
  --portrait: min(27px, 100cqh - 4px);
  position: relative;
  display: grid;
  place-items: center;
  width: var(--portrait);
  height: var(--portrait);
  border-radius: 7px;
  background: var(--cream);
}

.closed .chip { opacity: 0.45 }

.closed .chip::after {
  content: "";
  position: absolute;
  inset: 0;
  border-radius: inherit;
  background: linear-gradient(135deg, #0000 46%, #b3261e 47% 53%, #0000 54%);
}

/* A rider's own place is passed over too, but it's ringed and not struck out. */
.current .chip { opacity: 0.6; box-shadow: 0 0 0 2px var(--panel), 0 0 0 4px var(--coat) }
.current .chip::after { content: none }

/* A high-contrast theme would take away a chip's background and its marks, but not its dark ink. */
@media (forced-colors: active) {
  .chip { forced-color-adjust: none }
  .closed .chip { opacity: 1 }
  .current .chip { box-shadow: 0 0 0 2px Canvas, 0 0 0 4px CanvasText }
}
