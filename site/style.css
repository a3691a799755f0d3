@import "stet/look";
@palette { color: #e2b25c; gray: cool }

:root { --font-size: 14px; --font-heading: "Iowan Old Style", Palatino, Georgia, serif; }

main { display: grid; grid-template-columns: minmax(0, 1fr) 320px; height: 100dvh; }

/* Words are stacked at the bottom, which leaves the dish's middle clear and the top for toasts. */
.stage {
  position: relative;
  display: flex;
  flex-direction: column-reverse;
  align-items: center;
  gap: 0.25rem;
  padding: 0.5rem 1rem;
  background: black;
}
.stage canvas {
  position: absolute;
  inset: 0;
  width: 100%;
  height: 100%;
  touch-action: none;
  cursor: crosshair;
  outline-offset: -3px;
}
.stage p { position: relative; margin: 0; text-align: center; pointer-events: none; }
canvas:not(:focus-visible) + #steering { display: none; }
.notice {
  padding: 0.25rem 0.75rem;
  border: 1px solid var(--border);
  border-radius: 8px;
  background: var(--background);
}
.toasts { --toasts-inset: 1rem auto auto 1rem; }
.assay { max-width: 44rem; margin: auto; padding: 2rem 1rem; }

aside {
  display: flex;
  flex-direction: column;
  gap: 12px;
  padding: 14px 20px 0;
  overflow-y: auto;
  scroll-padding-bottom: 7rem;
  border-left: 1px solid var(--border);
}
aside header {
  display: flex;
  flex-wrap: wrap;
  justify-content: space-between;
  align-items: baseline;
  gap: 4px;
}
aside h1 { margin: 0; font-size: 26px; font-weight: 400; }
aside h2 {
  display: flex;
  justify-content: space-between;
  font: 600 11px var(--font-sans);
  letter-spacing: 0.08em;
  text-transform: uppercase;
  color: var(--muted-foreground);
}
aside p { margin: 0; font-size: 13px; }
aside section { display: grid; grid-template-columns: minmax(0, 1fr); gap: 8px; }
aside button[aria-pressed="true"] { color: var(--primary-text); border-color: var(--primary); }
aside footer {
  display: flex;
  flex-wrap: wrap;
  gap: 6px;
  margin-top: auto;
  position: sticky;
  bottom: 0;
  padding: 8px 0 12px;
  background: var(--background);
}
aside footer .primary { flex: 1; padding-inline: 0; }
.files { display: flex; gap: 6px; width: 100%; }
.files button { flex: auto; padding-inline: 0; }
aside .segmented { display: flex; width: 100%; }
aside .segmented button { flex: 1; padding-inline: 0; }

.tiles { display: grid; grid-template-columns: repeat(5, minmax(0, 1fr)); gap: 2px; }
.tiles button {
  display: grid;
  justify-items: center;
  justify-content: center;
  gap: 5px;
  padding: 9px 0 6px;
  font-size: 11px;
  border: 1px solid transparent;
  border-radius: 8px;
}
.tiles button:hover { background: var(--muted); }
.tiles svg, .bead { width: 22px; height: 22px; }

.bead {
  border-radius: 50%;
  background: radial-gradient(circle at 35% 30%, white, transparent 30%) var(--dye);
  box-shadow: inset 0 2px 5px #0007;
}
.bead-rubine { --dye: #f03c50; }
.bead-aurel { --dye: #ffb428; }
.bead-cerule { --dye: #2c8cff; }
.bead-viridine { --dye: #2cc488; }
.bead-limpid { --dye: #b8d4dc; }

.dose { display: flex; align-items: center; gap: 10px; }
.dose input { flex: 1; min-width: 0; }

.patterns { display: flex; flex-wrap: wrap; gap: 6px; }
.patterns button { flex: auto; padding-inline: 6px; }
.age { font-weight: 400; font-variant-numeric: tabular-nums; }

.timeline { display: flex; align-items: start; gap: 2px; }
.coming { display: flex; align-items: center; gap: 10px; min-height: 39px; }
.coming p { flex: 1; }
.track { flex: 1; min-width: 0; }
.track input { display: block; width: 100%; height: 26px; margin: 0; }
/* The thumb's middle stops half of its width short of each end. */
.marks { position: relative; height: 16px; margin: -4px 8px 0; pointer-events: none; }
.marks span { position: absolute; border-radius: 2px; }
.marks .pour { width: 4px; height: 4px; margin-left: -2px; background: var(--dye); }
.marks .move { top: -22px; height: 5px; min-width: 2px; margin-left: -1px; background: white; }

@media (max-height: 800px) {
  aside header > p { display: none; }
}

/* On a phone that's held upright, the dish stays in view while the controls scroll under it. */
@media (max-width: 760px) and (orientation: portrait) {
  main { grid-template: min(85vw, 50dvh) minmax(0, 1fr) / minmax(0, 1fr); }
  aside { border-left: 0; }
}
