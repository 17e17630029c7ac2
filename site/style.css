@import "stet/look";
@palette { color: #2bc4d9 }

:root { color-scheme: dark; --font-heading: "Iowan Old Style", Palatino, Georgia, serif; }
html, body { margin: 0; height: 100%; overflow: hidden; background: #010410; }
canvas { position: fixed; inset: 0; width: 100%; height: 100%; touch-action: none; cursor: crosshair; }

/* The words and buttons lie over the bay, and only the buttons take the pointer from it. */
.overlay {
  position: fixed;
  inset: auto 0 0;
  display: flex;
  flex-wrap: wrap;
  align-items: end;
  justify-content: space-between;
  gap: 0.5rem 2rem;
  padding: 4rem 1.5rem 1.1rem;
  background: linear-gradient(transparent, rgb(1 4 16 / 0.8));
  pointer-events: none;
  user-select: none;
  transition: opacity 0.4s;
}
.overlay :is(button, dialog) { pointer-events: auto; }
.overlay header { text-shadow: 0 1px 8px #010410; }
.overlay header p { margin: 0.15rem 0 0; }
.overlay h1 { margin: 0; font-size: 1.9rem; font-weight: 400; letter-spacing: 0.02em; }
.overlay nav { --gap: 0.25rem; }
.census { display: flex; flex-wrap: wrap; gap: 0 1em; font-size: 0.85rem; font-variant-numeric: tabular-nums; }
.census span { white-space: pre; }

/* The counts only have dots between them where they're sure to fit on one line. */
@media (min-width: 36rem) {
  .census { flex-wrap: nowrap; gap: 0; }
  .census span + span::before { content: " · "; }
}

/* On a wall screen, the caption and buttons fade away once nobody is touching it. src/idle.stet
   says when, and how slowly. */
.idle canvas { cursor: none; }
.idle .overlay:not(:has(dialog)) { opacity: 0; transition-duration: var(--time-to-fade); }

/* A tooltip floats above the page, so it doesn't fade with its button. */
.idle .overlay [popover] { visibility: hidden; }

.notice { position: fixed; inset: 40% 1rem auto; text-align: center; pointer-events: none; }
dialog { background: rgb(6 18 42 / 0.94); }
dialog p { color: inherit; }
dialog h2 { outline: none; }

aside.card { position: fixed; top: 1rem; right: 1rem; width: 17rem; background: rgb(4 14 36 / 0.85); }
aside h2, .setup h2 { font-family: var(--font-heading); font-size: 1.5rem; font-weight: 400; }
.rate { display: grid; grid-template-columns: 1fr auto; row-gap: 0.2rem; }
.rate .bar { grid-column: 1 / -1; height: 4px; border-radius: 2px; background: #3aa0e8; transition: width 0.3s linear; }
.rate.golden .bar { background: #ffb454; }

/* On a phone on its side, the card has to end above the buttons. */
@media (max-height: 24rem) {
  aside.card { --gap: 0.25rem; top: 0.5rem; padding: 0.5rem 0.75rem; line-height: 1.3; }
  aside h2 { font-size: 1.2rem; }
}

.setup {
  --gap: 0.25rem;
  position: fixed;
  top: 0.75rem;
  left: 0.75rem;
  width: min(20rem, 100vw - 1.5rem);
  max-height: calc(100dvh - 1.5rem);
  overflow-y: auto;
  padding: 0.6rem 0.9rem 0.8rem;
  background: rgb(4 14 36 / 0.85);
  outline: none;
}
.setting { display: grid; grid-template-columns: 5.2rem minmax(0, 1fr) 3.8rem 0.8rem; align-items: center; gap: 0.4rem; }
.setting input[inputmode] { width: 100%; padding-inline: 0.4rem; text-align: end; }
.setting label { line-height: 1.1; }
.setting small { line-height: 1.2; }

/* The caption only stays with the panel where it's sure to be clear of it. Both are taller in a
   narrow window, or on a touch screen. */
.overlay:has(~ .setup) header { visibility: hidden; }
@media (min-width: 20rem) and (min-height: 37.5rem),
  (min-width: 36rem) and (min-height: 27.5rem) and (not (any-pointer: coarse)) {
  .overlay:has(~ .setup) header { visibility: visible; }
}

/* A phone has no room for the panel and the card, with the bay still in view. */
@media (max-width: 39rem) { .setup ~ aside.card { display: none; } }
