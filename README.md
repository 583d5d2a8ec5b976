# Red Cells in Single File

A leaf of living tissue, for a physiology class. A heart and two lungs drive 24,000 red cells
through some 2,000 capillaries. Cells favor the faster branch at a fork, and crowding slows that
branch, so flows waver and reverse, and some vessels get only plasma. Each cell holds up to four
units of oxygen, and the tissue blushes or fades with what it's handed. Hungry patches widen the
vessels upstream of them.

- **Work** and **Rest** are brushes that set how hard the tissue works.
- **Pinch** clips a vessel shut, or lets it go.
- **Bypass** draws a new vessel from any vessel to another. There can be 24.
- **Look** picks the cell that the microscope rides along with.
- Scroll or spread two fingers to zoom, until you can see each unit of oxygen leave its cell.
- Parts of the tissue cramp now and then, unless you switch that off. **Start over** grows a
  different body, and **Things to try** has five experiments and the keys.

It needs a browser that has WebGPU.

    stet run      # serves it at http://127.0.0.1:8080
    stet prove    # proves the claims
    stet test     # takes some minutes, since the tests' GPU is drawn in software

## The rules

All of the cells and the oxygen are kept in whole numbers, in site/src/rules. The rest of the
program only proposes moves. These are **proved**, whatever it proposes:

- **The number of red cells never changes.** That there are 24,000 to begin with is checked each
  time that a body is made.
- **Oxygen loaded equals oxygen carried, stored and used.** So do the rounded figures that are
  worked out for the panel. The oxygen that a body starts with counts as loaded.
- **Cells never pass in a capillary,** or in any other vessel. They keep their order and a least
  distance, and join or leave a file only at its ends. A cell that crosses a junction is the same
  cell, with the same oxygen.
- **A cell releases oxygen only to tissue that's poorer than it is,** where each is judged by the
  share that it holds of what it could. An offer to tissue that's an eighth poorer or more is never
  refused.

These are **only tested**:

- Cells move with the blood, all the way round the body, and favor the faster branch.
- As much blood leaves a junction as arrives, crowding slows a vessel, and flows waver.
- Cells fill up in the lungs, and the patch that a cell feeds is the one beside it.
- Work makes tissue hungry, hunger widens its supply, a pinch stops a vessel, and a bypass feeds
  what's beyond one.
- The picture and the panel show what's in the world. The tests look for each kind of thing by its
  color, and check one close view cell by cell. They use a software GPU, so the frame rate on a real
  one hasn't been measured.

## Where it isn't life

Blood runs far slower than it does in a body, so that the eye can follow it, and spent blood is a
textbook's blue. Oxygen binds in a straight line, without hemoglobin's S-shaped curve. The heart has
one chamber, and keeps the same mean pressure. A wide vessel is still one file, whose cells are
closer together and drawn side by side. Cells from different vessels may overlap where those meet.

## The code

It's in site/src. Start with world.stet, which runs one tick and takes the students' changes.

| Folder | What's in it |
|-|-|
| rules | The files of cells and the oxygen's ledger, with their claims |
| body | The anatomy, the lace, bypasses, and the solver for pressure |
| life | Flow, forks, tissue, the exchange of oxygen, and widening |
| picture | The shaders, and the microscope |
| ui | The tools, the panel, and the loop of frames |

The page uses Stet's look, icons, dialog, toasts, tooltips, shortcuts and gestures, and the zoom
rules and buttons of extra/zoomable. It leaves the `Zoomable` view, which takes every drag and would
enlarge the canvas's pixels. Here a drag belongs to the tool in hand, and the GPU redraws at each
scale.
