@import "stet/look";
@palette { color: #f2837e }

html, body { margin: 0; height: 100%; background: #1c1220; }
main { height: 100dvh; display: grid; }

.stage { position: relative; min-height: 0; }
.stage > canvas { position: absolute; inset: 0; width: 100%; height: 100%; touch-action: none; }
.stage > .alert { position: absolute; top: 40%; left: 50%; translate: -50%; }
