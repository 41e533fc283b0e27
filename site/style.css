@import "stet/look";
@palette { color: #5aa7ff }

html, body { margin: 0; height: 100%; overflow: hidden; background: #060a18; }
main { --popover: #0e1836; --card: #0e1836; }
canvas {
  position: fixed;
  inset: 0;
  width: 100%;
  height: 100%;
  touch-action: none;
  -webkit-tap-highlight-color: transparent;
}
canvas:focus-visible { outline: 2px solid var(--primary); outline-offset: -2px; }
canvas.pointing { cursor: pointer; }
canvas.dragging { cursor: grabbing; }
.toasts { --toasts-inset: auto 1rem 4rem auto; overflow-wrap: anywhere; }
.toast button { flex: none; }
dialog::backdrop { background: #060a1855; }
dialog td { height: auto; padding-block: 0.35rem; }
dialog.form-dialog { display: flex; flex-direction: column; width: 40rem; }
.no-gpu { position: fixed; top: 50%; left: 50%; translate: -50% -50%; }

/* The bars lie over the canvas. page/lens.stet leaves room for them. */
.top-bar, .bottom-bar {
  position: fixed;
  z-index: 1;
  inset-inline: 0;
  display: flex;
  align-items: center;
  justify-content: space-between;
  gap: 0.4rem 1rem;
  padding: 0.6rem 1.25rem;
}
.top-bar { top: 0; flex-wrap: wrap; background: linear-gradient(#060a18f0 70%, transparent); }
.bottom-bar { bottom: 0; background: linear-gradient(transparent, #060a18f0 40%); }
.bottom-bar .row { --gap: 0.15rem; flex-wrap: nowrap; }
.top-bar h1 { margin: 0 auto 0 0; font-size: 1.25rem; }
.top-bar [role="tablist"] { max-width: 100%; margin: 0; }
.hint { flex-basis: 100%; margin: 0; padding: 0; color: #b5c6e2; overflow-wrap: anywhere; }

@media (max-width: 700px), (max-height: 480px) {
  .top-bar, .bottom-bar { gap: 0.15rem 0.25rem; padding: 0.35rem 0.6rem; }
  .bottom-bar { flex-wrap: wrap; }
  .bottom-bar .segmented svg { display: none; }
  .top-bar h1 { font-size: 1rem; }
  .hint { font-size: 0.8rem; line-height: 1.3; }
}

/* The count of carriers needs all of a narrow window to show its five columns. */
@media (max-width: 440px) {
  dialog.sheet { width: 100%; max-width: none; padding-inline: 0.9rem; }
  dialog.sheet :is(th, td) { padding-inline: 0.15rem; font-size: 0.8rem; }
}
