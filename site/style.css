@import "stet/look";
@palette { color: #f2837e }

html, body { margin: 0; height: 100%; background: #1c1220; }
main {
  display: grid;
  grid-template: "stage panel" minmax(0, 1fr) "toolbar panel" auto / minmax(0, 1fr) 18rem;
  height: 100dvh;
  background: #1c1220;
}

.stage { position: relative; min-height: 0; }
.stage > canvas { position: absolute; inset: 0; width: 100%; height: 100%; touch-action: none; }
.stage > .alert { position: absolute; top: 40%; left: 50%; translate: -50%; }
.stage > canvas { cursor: crosshair; outline-offset: -3px; }
.stage.movable > canvas { cursor: grab; }

.toolbar { display: flex; flex-wrap: wrap; align-items: center; gap: 0.4rem 1rem; padding: 0.5rem 1rem 0.8rem; }
.toolbar [aria-pressed="true"] { background: var(--primary); color: var(--primary-foreground); }
/* The hint always has room for two lines, so that changing tools doesn't resize the picture. */
.hint { flex: 1 1 20rem; min-height: 2lh; margin: 0; align-content: center; line-height: 1.3; }

@media (max-width: 760px) {
  main { grid-template: "stage" min(85vw, 70dvh) "toolbar" auto "panel" 1fr / minmax(0, 1fr); height: auto; min-height: 100dvh; }
}
