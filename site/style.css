@import "stet/look";
@palette { color: #e9a93c; gray: warm }

:root { --font-size: 14px; --font-heading: Georgia, "Iowan Old Style", serif; }
html, body { margin: 0; height: 100%; overflow: hidden; background: #07070c; }
canvas { position: fixed; inset: 0; width: 100%; height: 100%; touch-action: none; }

.panel, .sign {
  color: #f3ead9;
  background: rgb(14 11 18 / 0.78);
  border: 1px solid rgb(255 255 255 / 0.11);
  border-radius: 10px;
}

.notice { position: fixed; inset: 40% 1rem auto; text-align: center; color: #f3ead9; }

.toasts { --toasts-inset: auto 0.75rem 9rem auto; }

/* Undo's note goes in the sky, since a card may be open by the tools. */
.toasts:has([data-kind="success"]) { --toasts-inset: var(--note-top, 0.5rem) 0.5rem auto auto; }

.signs { position: fixed; inset: 0; overflow: clip; pointer-events: none; }
.sign {
  position: absolute;
  display: grid;
  gap: 0;
  grid-template-columns: 100%;
  justify-items: start;
  width: 7.3rem;
  height: auto;
  padding: 0.2rem 0.55rem 0.25rem;
  translate: min(0px, var(--room) - 100% * var(--size) - 4px) -100%;
  scale: var(--size);
  transform-origin: bottom left;
  pointer-events: auto;
  font-size: 0.8rem;
  line-height: 1.3;
}
.sign:hover { border-color: var(--primary); }
.sign strong { display: flex; gap: 0.35rem; align-items: center; font: 600 0.9rem var(--font-heading); }
.sign strong svg { width: 0.9rem; height: 0.9rem; color: #ffc65c; }
.sign[aria-pressed="true"] strong svg { color: #bf9bff; }

.toolbar { position: fixed; right: 0.75rem; bottom: 0.75rem; display: flex; gap: 2px; padding: 4px; }
.toolbar button { flex-direction: column; gap: 2px; height: auto; padding: 0.4rem 0.6rem; font-size: 0.75rem; }
.toolbar svg { width: 1.2rem; height: 1.2rem; }
.toolbar [aria-pressed="true"] { color: #1b1206; background: var(--primary); }
.toolbar hr { width: 1px; height: auto; margin: 0.4rem 3px; border: 0; background: rgb(255 255 255 / 0.14); }

canvas.with-fertilizer, canvas.with-spade { cursor: crosshair; }
canvas.with-hand { cursor: grab; }
canvas.with-loupe { cursor: pointer; }

.marker {
  position: fixed;
  z-index: 1;
  width: 18px;
  height: 18px;
  translate: -50% -50%;
  border: 2px solid white;
  border-radius: 50%;
  box-shadow: 0 0 0 2px black;
  pointer-events: none;
}

.gold { color: #ffc65c; }
.violet { color: #bf9bff; }
.green { color: #4fd1b5; }
.blue { color: #7fa6ff; }
.red { color: #ff7b72; }

.sign small, .sign .rate { color: inherit; font-size: 0.75rem; font-weight: 400; font-variant-numeric: tabular-nums; }
.sign .chart { width: 100%; height: 12px; overflow: visible; fill: none; stroke: #ffc65c; }
.sign .chart polyline { vector-effect: non-scaling-stroke; }

.ledger { position: fixed; left: 0.75rem; bottom: 0.75rem; width: 23.5rem; padding: 0.55rem 0.8rem; pointer-events: none; }
.ledger h1 { margin: 0; font: 400 1.15rem/1.3 var(--font-heading); }
.ledger .total { margin: 0; font-size: 0.8rem; }
.ledger dl { display: flex; justify-content: space-between; gap: 0.5rem; margin: 0; font-size: 0.75rem; }
.ledger dt { color: var(--tint, #b5ab9b); font-size: inherit; }
.ledger dd { margin: 0; }
.ledger dd, .ledger b { font-variant-numeric: tabular-nums; }
.shares { display: flex; gap: 2px; height: 4px; margin: 0.3rem 0; }
.shares i { border-radius: 2px; background: var(--tint); }
.soil { --tint: #a583f5; }
.fungus { --tint: #7fc3d6; }
.trees { --tint: #f3b4c4; }

.caption {
  position: fixed;
  inset: auto 32rem 0.9rem 25rem;
  text-align: center;
  color: #d9cfbf;
  text-shadow: 0 0 4px black, 0 0 8px black;
  pointer-events: none;
}
.caption p { margin: 0; }

.inspection {
  position: fixed;
  width: 20rem;
  max-height: calc(100dvh - 16px);
  overflow-y: auto;
  padding: 0.3rem 0.8rem 0.55rem;
  background: rgb(14 11 18 / 0.92);
  font-size: 0.75rem;
}
.inspection.unplaced { visibility: hidden; }
.inspection header { display: flex; align-items: center; justify-content: space-between; margin-right: -0.5rem; }
.inspection h2 { margin: 0; font: 400 1rem/1.3 var(--font-heading); }
.inspection dl { display: block; margin: 0; font-variant-numeric: tabular-nums; }
.inspection dl > div { display: flex; justify-content: space-between; gap: 0.6rem; }
.inspection dt { color: #b5ab9b; font-size: inherit; white-space: nowrap; }
.inspection dd { margin: 0; text-align: right; }
.inspection p { margin: 0.3rem 0 0; color: inherit; }
.inspection span { white-space: nowrap; }

.about { width: 34rem; }
.about h2 { font: 400 1.4rem var(--font-heading); }
.about p { color: inherit; }

@media (max-width: 1279px) {
  .caption { inset: auto 0.75rem 5rem 25rem; text-align: right; }
}

@media (max-width: 920px) {
  .toolbar button { padding-inline: 0.4rem; }
}

@media (max-width: 860px) {
  .caption { inset: auto 0.5rem 4.8rem; text-align: center; font-size: 0.85rem; }
  .ledger { inset: 0.5rem 0.5rem auto; width: auto; max-width: 23.5rem; padding: 0.35rem 0.7rem; }
  .ledger h1 { font-size: 1rem; }
  .toolbar { inset: auto 0.5rem 0.5rem; justify-content: space-around; gap: 0; }
  .toolbar button { min-width: 0; padding-inline: 0.3rem; font-size: 0.7rem; }
}

/* A small window has no room for the details. */
@media (max-width: 860px) and (max-height: 700px) {
  .ledger dl, .sign .chart { display: none; }
}

/* There's no room for the note beside the ledger. */
@media (max-width: 740px) and (min-height: 441px) {
  .toasts { --note-top: 7.25rem; }
}

@media (max-width: 440px) {
  .inspection { width: calc(100vw - 16px); }
  .toolbar button { flex: auto; padding-inline: 0; }
}

/* On a phone that's on its side, the card has to fit beside the ledger and the ring. */
@media (max-width: 860px) and (max-height: 440px) {
  .inspection { width: 16rem; }
}
