.probes { display: grid; grid-template-columns: minmax(0, 1fr); gap: 6px; margin: -0.4rem -0.75rem 0; outline: none; }
.controls, header { display: flex; align-items: center; justify-content: space-between; gap: 0.5rem; }
h2 { margin: 0 0.75rem; font-size: 0.9rem; }
label { display: flex; align-items: center; gap: 0.4rem; min-width: 0; margin-left: 0.5rem; font-size: 0.8rem; }
select { height: 28px; min-width: 0; min-height: 0; padding-block: 0; font-size: 0.8rem; }

.probe { container-type: inline-size; padding: 2px 8px 4px; border-radius: 6px; background: #1c1220; font-size: 0.75rem; line-height: 1.25; }
h3 { margin: 0; font-size: 0.8rem; }
header button { height: 24px; min-height: 0; margin-right: -6px; }
dl { display: grid; grid-template-columns: repeat(3, 1fr); gap: 0; margin: 0; }
dl > div { display: block; }
dt, dd { margin: 0; white-space: nowrap; }
dt { font-size: 0.68rem; }
dd { font-weight: 600; }
dd small { font-size: 0.65rem; font-weight: 400; }
.shares { margin: 3px 0 0; font-size: 0.72rem; }

svg { display: block; width: 100%; margin-top: 2px; }
text { fill: #c4b0c4; font-size: 10px; }
line.level { stroke: #43334c; }
line.flag { stroke: currentColor; }
tspan { fill: currentColor; }
.deed-work { color: #ffb020; }
.deed-rest { color: #e8e0f0; }
.deed-pinch { color: #8ef03c; }
.deed-release { color: #ff8fc8; }
.deed-bypass { color: #30e8d0; }
.deed-removal { color: #ff5c48; }
path { fill: none; stroke: #38c8ff; stroke-width: 1.8; stroke-linecap: round; stroke-linejoin: round; }

/* Each column has room for its widest figure, so a card keeps its shape as they change. */
@container (min-width: 18.75rem) {
  dl { grid-template-columns: 78fr 64fr 80fr 53fr 31fr; }
}

@media (max-width: 760px) {
  header button { height: 36px; }
}
