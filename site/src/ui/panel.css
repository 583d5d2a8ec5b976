aside {
  grid-area: panel;
  display: flex;
  flex-direction: column;
  gap: 1rem;
  padding: 1rem 1.25rem;
  overflow-y: auto;
  background: #261a2c;
  font-variant-numeric: tabular-nums;
}

h1 { margin: 0; font: italic 1.45rem/1.15 Georgia, "Times New Roman", serif; color: #ffd9cf; }
h2 { margin: 0 0 0.35rem; font-size: 0.9rem; }
h2, dl > div, .scale { display: flex; justify-content: space-between; }
h2 b { color: #ffb3a8; }
small { display: block; font-size: 0.75rem; line-height: 1.35; }

.census { text-align: center; }
.census ol { display: flex; align-items: end; gap: 4px; height: 6.6rem; margin: 0; padding: 0; list-style: none; }
.census li { flex: 1; margin: 0; }
.bar { border-radius: 3px 3px 0 0; transition: height 0.25s linear; }
.holds-0 { background: #1c4496; }
.holds-1 { background: #4050cc; }
.holds-2 { background: #7a34b4; }
.holds-3 { background: #c01866; }
.holds-4 { background: #f01c1c; }

.scale {
  margin-bottom: 0.35rem;
  padding: 0.1rem 0.5rem;
  border-radius: 4px;
  background: linear-gradient(90deg, #8e9abc, #e2d8da 28%, #fbcbc0 50%, #fa9e9c 90%);
  color: #1c1220;
  font-size: 0.75rem;
}

dl { display: block; margin: 0; }
dt, dd { margin: 0; }
.total { margin-top: 0.2rem; padding-top: 0.2rem; border-top: 1px solid #5a4664; font-weight: 600; }

figure { margin: 0; text-align: center; }
figcaption { min-height: 2lh; margin-top: 0.4rem; font-size: 0.85rem; line-height: 1.3; }
.eyepiece { display: block; width: min(15rem, 27vh); height: min(15rem, 27vh); margin: auto; border-radius: 50%; box-shadow: 0 0 0 3px #5a4664; }
