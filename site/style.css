@import "stet/look";
@palette { color: #f2837e }

html, body { margin: 0; height: 100%; background: #1c1220; }
main {
  display: grid;
  grid-template: "stage panel" minmax(0, 1fr) "toolbar panel" auto / minmax(0, 1fr) clamp(18rem, 26vw, 22.5rem);
  height: 100dvh;
  background: #1c1220;
}

.stage { position: relative; min-height: 0; }
.stage > canvas { position: absolute; inset: 0; width: 100%; height: 100%; touch-action: none; cursor: crosshair; outline-offset: -3px; }
.stage > .alert { position: absolute; top: 40%; left: 50%; translate: -50%; }
.stage > .keys { display: none; position: absolute; inset: auto 8.5rem 0.5rem 0.5rem; width: fit-content; margin: 0; padding: 0.3rem 0.6rem; border-radius: 6px; background: #1c1220e0; font-size: 0.8rem; line-height: 1.3; pointer-events: none; }
.stage > canvas:focus-visible ~ .keys { display: block; }
.tags { position: absolute; inset: 0; overflow: hidden; pointer-events: none; }
.tags > .tag { position: absolute; translate: -50% -50%; box-shadow: 0 0 0 1.5px #20142c; }
.tag { display: inline-block; min-width: 18px; padding-inline: 4px; border-radius: 9px; background: #38c8ff; color: #20142c; font-size: 12px; line-height: 18px; text-align: center; }

/* It's fixed, so that it stays in sight when a phone has scrolled down to the cards. */
.to-come { position: fixed; top: 0.4rem; left: 0.5rem; z-index: 1; max-width: calc(100vw - 1rem); margin: 0; padding: 0.2rem 0.5rem; border-radius: 6px; background: #1c1220e0; box-shadow: 0 0 0 1px #ff5c48; font-size: 0.8rem; font-variant-numeric: tabular-nums; line-height: 1.3; pointer-events: none; }

.stage.movable > canvas { cursor: grab; }

.toolbar { display: flex; flex-wrap: wrap; align-items: center; justify-content: space-between; gap: 0.4rem 1rem; padding: 0.5rem 1rem 0.8rem; }
.toolbar [aria-pressed="true"] { background: var(--primary); color: var(--primary-foreground); }
.toolbar > .row { --gap: 0.25rem; }
.pause { min-width: 4.2rem; }
.hint { flex-basis: 100%; margin: 0; color: #d9c4d2; line-height: 1.3; }

.guide { width: min(48rem, 100vw - 2rem); }
.guide li { margin-block: 0.6rem; }
.guide dl { display: block; columns: 16rem; column-gap: 2rem; margin-block: 1rem; }
.guide dl > div { break-inside: avoid; }

/* Toasts are drawn over a dialog, so they'd hide Start over's question and its answers. */
:root:has(dialog.confirm[open]) .toasts { display: none; }

/* This keeps the controls in one row in a smaller window, and leaves the height to the picture. */
@media (max-width: 1240px) {
  .toolbar { column-gap: 0.5rem; }
  .toolbar button { padding-inline: 0.35rem; }
}

@media (max-width: 760px) {
  main { grid-template: "stage" min(85vw, 70dvh) "toolbar" auto "panel" 1fr / minmax(0, 1fr); height: auto; min-height: 100dvh; }
  .toolbar button { padding-inline: 0.4rem; }
  .segmented { width: 100%; }
  .segmented > button { flex: auto; flex-direction: column; gap: 0.1rem; height: auto; padding: 0.35rem 0; }

  /* In the middle, its yes would lie over the toolbar's Start over, and take a double tap. */
  dialog.confirm { margin-bottom: 1rem; }
}

/* In a tall, narrow window, a new card could bring a scrollbar, which would shift the picture. */
@media (max-width: 760px) and (min-height: 1000px) {
  html { scrollbar-gutter: stable; }
}
