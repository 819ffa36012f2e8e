@import "stet/look";
@palette { color: #e9a93c; gray: warm }

:root { --font-size: 14px; --font-heading: Georgia, "Iowan Old Style", serif; }
html, body { margin: 0; height: 100%; overflow: hidden; background: #07070c; }
canvas { position: fixed; inset: 0; width: 100%; height: 100%; touch-action: none; }

.panel, .sign {
  color: #f3ead9;
  background: rgb(14 11 18 / 0.78);
  border: 1px solid rgb(255 255 255 / 0.11);
  border-radius: 10px;
}

.notice { position: fixed; inset: 40% 1rem auto; text-align: center; color: #f3ead9; }

.signs { position: fixed; inset: 0; overflow: clip; pointer-events: none; }
.sign {
  position: absolute;
  display: grid;
  gap: 0;
  justify-content: start;
  justify-items: start;
  height: auto;
  padding: 0.2rem 0.55rem 0.25rem;
  translate: 0 -100%;
  pointer-events: auto;
  font-size: 0.8rem;
  line-height: 1.3;
}
.sign:hover { border-color: var(--primary); }
.sign strong { display: flex; gap: 0.35rem; align-items: center; font: 600 0.9rem var(--font-heading); }
.sign strong svg { width: 0.9rem; height: 0.9rem; color: #ffc65c; }
.sign[aria-pressed="true"] strong svg { color: #bf9bff; }

.toolbar { position: fixed; right: 0.75rem; bottom: 0.75rem; display: flex; gap: 2px; padding: 4px; }
.toolbar button { flex-direction: column; gap: 2px; height: auto; padding: 0.4rem 0.6rem; font-size: 0.75rem; }
.toolbar svg { width: 1.2rem; height: 1.2rem; }
.toolbar [aria-pressed="true"] { color: #1b1206; background: var(--primary); }
.toolbar hr { width: 1px; height: auto; margin: 0.4rem 3px; border: 0; background: rgb(255 255 255 / 0.14); }

canvas.with-fertilizer, canvas.with-spade { cursor: crosshair; }
canvas.with-hand { cursor: grab; }
