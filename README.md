# Red Cells in Single File

A leaf of living tissue, for a physiology class. A heart and two lungs drive 24,000 red cells
through some 2,000 capillaries. Cells favor the faster branch at a fork, and crowding slows that
branch, so flows waver and reverse, and some vessels get only plasma. Each cell holds up to four
units of oxygen, and the tissue blushes or fades with what it's handed. Hungry patches widen the
arteries and capillaries upstream of them. A vein or a bypass passes the call on, and doesn't widen.

- **Work** and **Rest** are brushes that set how hard the tissue works. Rest also ends a cramp in
  each cramping patch that it crosses, even while paused. That patch stays free until that cramp is
  over, whatever is done with the Cramps switch. Work can still make it work, and a later cramp can
  seize it. A patch that the cramp hadn't yet reached isn't spared.
- **Pinch** clips a vessel shut, or lets it go. A click anywhere on a clip, on its bar or on or
  inside its ring, frees it. Where clips overlap, that's the one on top. A second click on the spot
  that made a clip frees it too.
- **Bypass** draws a new vessel from any vessel to another. Each end is sewn to the nearer
  junction of its vessel, or on a pinched one, to the junction on its side of the clip. There can
  be 24. A click on one takes it out. See Taking a bypass out, below.
- **Look** picks the cell that the microscope rides along with, and never one that a vessel hides.
- **Measure** puts a probe on a stretch of vessel, or takes it off. See Probes, below.
- Scroll or spread two fingers to zoom, until you can see each unit of oxygen leave its cell.
- Without a mouse, Tab to the picture. Shift and the arrows aim, and Enter uses the tool. A bypass
  takes Enter at each end, or Escape to give it up. Enter twice without moving takes one out.
- Parts of the tissue cramp now and then, unless you switch **Cramps** off. While paused, the switch
  waits for Play.
- **Start over** grows a different body. It asks first if this one has a pinch, a bypass, a probe, a
  reading, or tissue that Work has left working. A cramp doesn't count. It also asks if a use of
  Work, Pinch, Bypass or Measure is still waiting, as they do while the GPU is away. Keep going, or
  Escape, changes nothing. Nothing covers the question while it's open. Messages are hidden
  meanwhile, and any that has some of its five seconds left shows again afterward.
- **Things to try** has five experiments and the keys.

It needs a browser that has WebGPU.

    stet run      # serves it at http://127.0.0.1:8080
    stet prove    # proves the claims
    stet test     # takes some minutes, since the tests' GPU is drawn in software

## What a click takes

At any zoom, a click on a vessel as it's drawn just then, blood or wall, is a click on that vessel,
and never on one that it hides. With Pinch, a clip comes before any vessel. The cursor's outline
shows what Pinch or Measure will take. Taps and keys follow the same rules.

- **For Pinch, a pinched vessel keeps every place that it would cover without its clip,** so a click
  there frees it, even where its squeeze has uncovered a neighbor. That's the one exception to a
  click taking what shows, and to the rule for bypasses, below. It gains no place where another
  vessel would hide it anyway, or another bypass would be chosen. Where two pinched vessels keep a
  place, a click frees the one that it would take if neither had a clip.
- Of several bypasses under a click, Pinch and Measure take the one that a removal would: the
  nearest middle line, or on a tie, the last drawn. So one that's wholly covered has to be uncovered
  first, by taking out those that lie over it. Its clip, if it has one, can still be freed.
- On bare tissue, a click reaches 14 pixels, to the nearest vessel's resting wall. Pinch first looks
  that far for the middle of a clip.
- Where two stretches open into each other, a click takes the one that it's beside.
- The heart's channel takes no clip or probe. Its muscle isn't a vessel, so a click goes through it.

## Taking a bypass out

With Bypass in hand, a click or a tap takes out a bypass, even while paused. It has to be on one, or
else as near as Pinch needs. Of several, it takes the one whose middle line is nearest, or on a tie,
the last drawn. Lines that are as near to within a hundredth of a micrometer tie. A drag still
draws.

The bypass goes from the picture, with its clip and its probe, whose readings stay. The action is a
removal, and not a release. It no longer counts toward the 24, makes Start over ask, or passes on a
call for blood. If the microscope's cell was in it, the microscope turns to the nearest other cell.

**Its red cells go back into the body.** No cell may be lost, and no tool may move one, so they
leave as time passes. Nothing more enters the bypass, and what it held is squeezed out, unseen and
in order, at whichever of its two junctions has more blood leaving. Until they're back they keep
their oxygen, and the census and the ledger count them.

**That has no time limit.** They only take the room that the passing blood leaves, and the vessels
beyond are crowded meanwhile. Into the main artery or a great vein, at its full flow, it takes a few
seconds. Into a small artery it can take most of a minute, and into a sluggish part of the lace, ten
minutes or more. While the body is paused, or clips keep both junctions still or leave no room
beyond them, the cells wait.

So while any cell is still in a removed bypass, the top of the page says "Red cells still to come
back from removed bypasses: 467", with the number in all of them just then. It goes when the last is
back, or at Start over. The crowd that they made still has to pass on after that.

## Probes

A probe watches one stretch, from junction to junction, of any vessel but the heart. There can be
four at once. They're numbered from 1, and a body never reuses a number. The picture outlines each
one's stretch, and gives its number and an arrow. That points the way that blood first runs there at
0.01 picoliters a second or more, and never turns.

At each whole second of the body's clock, every probe that was on for all of that second gives a
reading. **Download readings** saves the latest 10,000 as readings.csv, with those of probes that
have been removed. Losing the GPU loses none, and Start over clears them.

| Column | What it has |
|-|-|
| second, probe, vessel | The second that has just ended, the probe's number, and its vessel's kind |
| flow | The mean, in picoliters a second, without the heartbeat's surge. It's negative against the arrow, so never while there's no arrow yet |
| cells_in, cells_out | The cells that came and went, by either end |
| cells_inside | The cells there at the second's end |
| oxygen_out | The units that cells held as they left |
| crowding, width | Rounded percents of a packed vessel and of its resting width, at the second's end |
| fork_flow, fork_cells | The mean flow and the cells that left its fork, by all branches. Its fork is whichever junction is feeding it at the moment. A still vessel has none, whether it's pinched or only leads to a pinch |
| actions | Which of work, rest, pinch, release, bypass and removal were done anywhere in that second. Misses and refusals don't count, and a brush that crosses no tissue is a miss. What's done while paused belongs to the second that Play goes on with |

Each probe's card has its latest figures, its shares of the blood and the cells at its fork over its
last ten readings, and a chart of its last two minutes that marks the actions. A figure with nothing
to divide by is a dash. The cards are at the top of the panel, and push the rest of it down. Like
the tools, Remove waits while the GPU is away.

## Limits

- A reload keeps nothing.
- A bypass is sewn to junctions, where the rings show.
- Cells of different vessels may overlap at a junction.
- There can be 24 bypasses, and long ones draw cells away from the rest of the body.
- Each bypass that's been taken out keeps an empty place in the body's lists until Start over. Three
  hundred of them add about 2% to the work of a tick.

## The rules

These are **proved**, for every body and whatever students do to it, apart from the parts that are
called only tested. A tick is one step of the body, a sixtieth of a second. A patch is one small
piece of tissue, and the ledger is the panel's account of the oxygen.

### Cells and oxygen

- **The number of red cells never changes.** That there are 24,000 to begin with is checked each
  time that a body is made. That no two start with the same id is only tested.
- **Oxygen loaded equals oxygen carried, stored and used.** The oxygen that a body starts with
  counts as loaded. Neither "loaded" nor "used" ever falls, until Start over makes another body.
- **Cells never pass in a capillary,** or in any other vessel. They keep their order and a gap, and
  move only the way that the blood runs. Only the front cell can leave, once it's past the vessel's
  end. It joins the back of a vessel that meets its own there, with the same oxygen. That the gaps
  and lengths suit each vessel, and that vessels which meet are drawn so, are only tested.
- **A cell doesn't leap at a fork.** It enters its next vessel no deeper than that vessel's blood
  travels in two ticks. Working out that distance, and that the cell goes no farther in the same
  tick, are only tested.
- **A cell releases oxygen only to tissue that's poorer than it is,** which means less full. Tissue
  that's emptier by an eighth of its capacity or more takes any unit that it's offered. When a cell
  offers one, and that it goes to the patch beside the cell, are only tested.
- **Oxygen seeps only between patches that are side by side** in the tissue's grid. That little gets
  farther than that in one step is only tested.
- **Cells load oxygen only in a lung,** and never release it there. Nothing but loading and
  releasing changes what a cell holds.
- **Every patch has a vessel to call to when it's hungry.** That it's the right one, and that it
  widens, are only tested.
- **The panel's census and ledger are the blood's own.** The census counts every cell by the oxygen
  that it holds, even one that's out of sight in a removed bypass. The ledger's figures are rounded
  to whole units, and still add up. The share of tissue that's hungry is only tested.

### The tools

The rules here and under Measuring say what one change does, such as one pinch or one removal. That
a click or a key makes the change that it should, just once and with no other, is only tested. So is
finding the clip, the vessel, the cell or the tissue that's under the pointer.

- **With Pinch, a click on a clip frees a clip that's there,** and never adds another. That it's the
  one on top, and that a clip's shape is what's drawn, are only tested.
- **Where a click with Pinch adds a clip, a second on the same spot frees that clip and changes no
  other,** if nothing else has changed meanwhile. That's at any zoom, whatever clips and bypasses
  there are.
- **No tool moves a cell or any oxygen,** or changes the ledger.
- **No blood flows in a pinched vessel, and no cell moves in it, enters it or leaves it.** Its cells
  can still exchange oxygen. Pinch clips or frees one vessel, and never the heart. Nothing else
  does, except that a clip goes with its bypass.
- **A new bypass adds one empty vessel,** and leaves the others, their clips and widths, and the
  tissue as they were. One that's refused changes nothing. Which lines are accepted, and the limit
  of 24, are only tested.
- **The body's own vessels can never be taken out,** or change their course. A bypass that's out
  stays out.
- **No blood runs through a bypass that's out,** apart from the cells that it still held. No cell
  enters it, the heart drives nothing along it, and once it's empty and still it stays so. That
  those cells ever come back, and keep their oxygen meanwhile, is only tested, and no time limit is
  proved.
- **The number that's still to come back is exactly the cells in removed bypasses.** It and the
  cells in all other vessels make 24,000. That the page shows that number is only tested.
- **No tool can find a bypass that's out.** Pinch, Measure, Look and a click with Bypass never pick
  it, and it has no clip or probe. That a new bypass can't be sewn to it, and that it's gone from
  the picture, are only tested.
- **Taking a bypass out leaves every other vessel its course, its width, its clip and its probe,**
  and the tissue as it was. A miss changes nothing in the body. That the other vessels stay joined,
  and that undoing a bypass at once leaves the flow as it was, are only tested.
- **A brush changes only the tissue that it crosses,** and Rest stops that tissue working, whatever
  made it work. How long a patch then stays free of its cramp is only tested.
- **Switching Cramps off stops the cramps.** While the body plays with Cramps off, every sixth tick
  ends any cramp, and no new one begins after that.
- **Start over grows the next body only after a yes,** or after finding no work to lose. Finding the
  work, and that nothing else replaces the body, are only tested.

### Measuring

- **A probe counts every cell exactly once,** however fast it passes. So cells_in less cells_out is
  the change in cells_inside, and oxygen_out is just what the leaving cells held. That each reading
  reaches the record as it was taken is only tested.
- **Measuring changes nothing.** Putting a probe on or taking it off leaves the body and its clock
  just as they were, and a probe can only read the body.
- **A reading never changes once it's in the record.** The record keeps up to 10,000, and drops its
  oldest only when it's full. That nothing but Start over begins a new record is only tested.
- **There are at most four probes,** none on the heart and no two on one stretch. A new probe's
  number is above all that came before it, an arrow never turns, and a refusal changes nothing.
  Which way the arrow first points is only tested.

### What isn't proved

The proofs don't rule out a crash or a hang. Nor do they say that anything happens: a body whose
cells had all jammed would keep every rule above. So these are **only tested**:

- Whatever bypasses and clips there are, red cells never jam for good where the blood runs on. A
  ring of packed vessels moves as one, and a cell that's been kept waiting at a merge goes first.
- Cells move at the blood's speed, all the way round the body, and favor the faster branch.
- As much blood leaves a junction as arrives, crowding slows a vessel, and flows waver.
- Cells fill up in the lungs, and feed the tissue from capillaries, arteries, veins and bypasses.
- Work and cramps make tissue work, that makes it hungry, and hunger widens its supply, whichever
  way that runs and whatever it comes through.
- Blood runs again when a pinch is let go. A bypass feeds what's beyond a pinch, and carries cells
  whichever way it's drawn.
- A reading's flows, fork, crowding, width and actions are right, and so are the cards, the charts
  and the file. Four cards fit a laptop and a phone, and don't shift the picture.
- A click takes the clip or the vessel that shows under it. The tests compare clicks with the
  shaders' own shapes, at several zooms. Among bypasses, Pinch, Measure and a removal agree. The
  exception is that a pinched vessel keeps its places for Pinch, and the cursor shows that.
- The page keeps one body until Start over, and hands it what the pointer and the keys do. Look
  follows the cell that's under the pointer. Start over's question works by the keys, fits a
  phone, and is never covered by a message, a tooltip or the guide.
- The picture and the panel show what's in the world, and a capillary's cells are drawn in their
  order. The tests look for each kind of thing by its color, and check one close view cell by cell.
  They use a software GPU, so the frame rate on a real one hasn't been measured.

## Where it isn't life

Blood runs far slower than it does in a body, so that the eye can follow it, and spent blood is a
textbook's blue. Oxygen binds in a straight line, without hemoglobin's S-shaped curve. The heart has
one chamber, and keeps the same mean pressure. A wide vessel is still one file, whose cells are
closer together and drawn side by side, and whose oxygen leaves from its middle line. The plasma
that fills a new bypass, or drains from one that's out, isn't counted in any other vessel's flow.

## The code

It's in site/src. Start with world.stet, which runs one tick and takes the students' changes. The
cells and the oxygen are kept in whole numbers, in rules, whose claims say what one move can do.
Those in world.stet and life/traffic.stet say which moves a tick or a tool may make.

| Folder | What's in it |
|-|-|
| rules | The files of cells and the oxygen's ledger, with their claims |
| body | The anatomy, the lace, bypasses, and the solver for pressure |
| life | Flow, forks, tissue, the exchange of oxygen, and widening |
| shape | The shapes that the picture draws, and what a click on them takes |
| measure | Probes, their readings and the record, and the cards' figures and charts |
| picture | The shaders, the microscope, and how a probe looks |
| ui | The tools, the panel and its cards, and the loop of frames |

The page uses Stet's look, icons, dialog, toasts, tooltips, shortcuts and gestures, and the zoom
rules and buttons of extra/zoomable. It leaves the `Zoomable` view, which takes every drag and would
enlarge the canvas's pixels. Here a drag belongs to the tool in hand, and the GPU redraws at each
scale. Stet has no part for charts, so the cards' are plain SVG.
