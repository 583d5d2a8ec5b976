# Red Cells in Single File

This is a leaf of living tissue, for a physiology class to experiment on. A heart and two lungs
drive 24,000 red cells through some 2,000 capillaries. Cells favor the faster branch at a fork, and
crowding slows that branch, so flows waver and reverse, and some vessels get only plasma. Each cell
holds up to four units of oxygen, and the tissue blushes or fades with what it's handed. Hungry
patches widen the arteries and capillaries upstream of them. A vein or a bypass passes the call on,
and doesn't widen.

Students make the tissue work, pinch vessels and draw bypasses, and measure what happens.

## A first experiment: let go of a tourniquet

1. In this folder, run `stet run`. Open http://127.0.0.1:8080 in a browser that has WebGPU.
2. Click **Pause**, switch **Cramps** off, and click **Start over** once. Everyone in the class now
   has the same body, paused at 0 seconds.
3. Pick **Measure**, and click the main artery just beside the heart. It's the thick red vessel that
   runs along the middle of the leaf. A card headed "Probe 1 artery" appears in the panel.
4. Click **Play**, and pause after ten seconds. The card's flow is about 510 picoliters a second.
5. Pick **Pinch**, click the same spot, and play for half a minute. The flow is 0, the panel says
   that over 80% of the tissue is hungry, and the artery has widened to about 107%.
6. Click the clip to let it go, and play for another half minute. Blood rushes back through the
   widened vessels at about 1,150 picoliters a second, and by the end it has fallen to about 550.
7. Click **Download readings**. The file has a row for each second, and its last column marks the
   pinch and the release. It begins like this:

```
second,probe,vessel,flow,cells_in,cells_out,cells_inside,oxygen_out,crowding,width,fork_flow,fork_cells,actions
1,1,artery,514.025,1179,1185,175,4605,44,100,514.025,1179,
2,1,artery,509.410,1133,1145,163,4471,41,100,509.410,1133,
```

The figures after the pinch vary a little with your timing. **Things to try**, on the page, has this
experiment and four more, and lists the keys.

## The tools

- **Work** and **Rest** are brushes that set how hard the tissue works. Rest also ends a cramp in
  each cramping patch that it crosses, even while paused. That patch stays free until that cramp is
  over, whatever is done with the Cramps switch. Work can still make it work, and a later cramp can
  seize it. A patch that the cramp hadn't yet reached isn't spared.
- **Pinch** clips a vessel shut, or lets it go. The cells that are shut in can still exchange
  oxygen.
- **Bypass** draws a new vessel from any vessel to another. Each end is sewn to the nearer junction
  of its vessel, or on a pinched one, to the junction on its side of the clip. Rings show where that
  will be. A click on a bypass takes it out, even while paused, and a drag from one draws another.
- **Look** picks the cell that the microscope rides along with, and never one that a vessel hides.
- **Measure** puts a probe on a stretch of vessel, or takes it off.
- Scroll or spread two fingers to zoom, until you can see each unit of oxygen leave its cell.
- Without a mouse, Tab to the picture. Shift and the arrows aim, and Enter uses the tool. A bypass
  takes Enter at each end, or Escape to give it up. Enter twice without moving takes one out.
- Parts of the tissue cramp now and then, unless you switch **Cramps** off. While paused, the switch
  waits for Play.
- **Start over** grows a different body. It asks first if this one has a pinch, a bypass, a probe, a
  reading, or tissue that Work has left working. A cramp doesn't count. It also asks if a use of
  Work, Pinch, Bypass or Measure is still waiting, as they do while the GPU is away. Keep going, or
  Escape, changes nothing. Nothing covers the question while it's open. Messages are hidden
  meanwhile, and any that has some of its five seconds left shows again afterward.

### What a click takes

These rules hold at any zoom, and for taps and keys too. The cursor's outline shows what Pinch or
Measure will take.

- A click on a vessel as it's drawn just then, blood or wall, takes that vessel, and never one that
  it hides. Where two stretches open into each other, it takes the one that it's beside.
- On bare tissue, a click reaches 14 pixels, to the nearest vessel's resting wall. A click with
  Bypass looks only for bypasses, and reaches as far.
- Of several bypasses, Pinch, Measure and Bypass all take the one whose middle line is nearest, or
  on a tie, the last drawn. Lines that are as near to within a hundredth of a micrometer tie. So one
  that's wholly covered has to be uncovered first, by taking out those that lie over it. Its clip,
  if it has one, can still be freed.
- The heart's channel takes no clip or probe. Its muscle isn't a vessel, so a click goes through it.

Pinch has two rules that come before those.

- **A clip comes before any vessel.** A click anywhere on a clip, on its bar or on or inside its
  ring, frees it. Where clips overlap, that's the one on top. On bare tissue, Pinch first looks as
  far as it can reach for the middle of a clip.
- **A pinched vessel keeps every place that it would cover without its clip,** so a click there
  frees it, even where its squeeze has uncovered a neighbor. It gains no place where another vessel
  would hide it anyway, or another bypass would be chosen. Where two pinched vessels keep a place, a
  click frees the one that it would take if neither had a clip.

### Taking a bypass out

The bypass goes from the picture, with its clip and its probe, whose readings stay. The action is a
removal, and not a release. It no longer counts toward the limit, makes Start over ask, or passes on
a call for blood. If the microscope's cell was in it, the microscope turns to the nearest other
cell.

**Its red cells go back into the body.** No cell may be lost, and no tool may move one, so they
leave as time passes. What it held is squeezed out, unseen and in order, at whichever of its two
junctions has more blood leaving. Until they're back they keep their oxygen, and the census and the
ledger count them.

**That has no time limit.** They only take the room that the passing blood leaves, and the vessels
beyond are crowded meanwhile. Into the main artery or a great vein, at its full flow, it takes a few
seconds. Into a small artery it can take most of a minute, and into a sluggish part of the lace, ten
minutes or more. While the body is paused, or clips keep both junctions still or leave no room
beyond them, the cells wait.

So while any cell is still in a removed bypass, the top of the page says "Red cells still to come
back from removed bypasses: 467", with the number in all of them just then. It goes when the last is
back, or at Start over. The crowd that they made still has to pass on after that.

### Probes and their readings

A probe watches one stretch of vessel, from junction to junction. Probes are numbered from 1. The
picture outlines each one's stretch, and gives its number and an arrow. That points the way that
blood first runs there at 0.01 picoliters a second or more.

At each whole second of the body's clock, every probe that was on for all of that second gives a
reading. **Download readings** saves the record as readings.csv, with the readings of probes that
have been removed. Losing the GPU loses none, and Start over clears them.

| Column | What it has |
|-|-|
| second, probe, vessel | The second that has just ended, the probe's number, and its vessel's kind |
| flow | The mean, in picoliters a second, without the heartbeat's surge. It's negative against the arrow, so never while there's no arrow yet |
| cells_in, cells_out | The cells that came and went, by either end |
| cells_inside | The cells there at the second's end |
| oxygen_out | The units that cells held as they left |
| crowding, width | Rounded percents of a packed vessel and of its resting width, at the second's end |
| fork_flow, fork_cells | The mean flow and the cells that left its fork, by all branches. Its fork is whichever junction is feeding it at the moment. A still vessel has none, whether it's pinched or only leads to a pinch |
| actions | Which of work, rest, pinch, release, bypass and removal were done anywhere in that second. Misses and refusals don't count, and a brush that crosses no tissue is a miss. What's done while paused belongs to the second that Play goes on with |

Each probe's card has its latest figures, its shares of the blood and the cells at its fork over its
last ten readings, and a chart of its last two minutes that marks the actions. A figure with nothing
to divide by is a dash. The cards are at the top of the panel, and push the rest of it down. Like
the tools, Remove waits while the GPU is away.

## Limits

- There can be four probes at once, and the record keeps the latest 10,000 readings.
- There can be 24 bypasses, and long ones draw cells away from the rest of the body. A line that's
  drawn for more than 5,000 micrometers is refused.
- A reload keeps nothing.
- Cells of different vessels may overlap at a junction.
- Each bypass that's been taken out keeps an empty place in the body's lists until Start over. Three
  hundred of them add about 2% to the work of a tick.

## Where it isn't life

Blood runs far slower than it does in a body, so that the eye can follow it, and spent blood is a
textbook's blue. Oxygen binds in a straight line, without hemoglobin's S-shaped curve. The heart has
one chamber, and keeps the same mean pressure. A wide vessel is still one file, whose cells are
closer together and drawn side by side, and whose oxygen leaves from its middle line. The plasma
that fills a new bypass, or drains from one that's out, isn't counted in any other vessel's flow.

## What's proved

Everything in this section is proved, for every body and whatever students do to it. The next
section has the same headings, and says what each leaves to the tests. A tick is one step of the
body, a sixtieth of a second. A patch is one small piece of tissue, and the ledger is the panel's
account of the oxygen.

### Cells and oxygen

- **The number of red cells never changes.**
- **Oxygen loaded equals oxygen carried, stored and used.** The oxygen that a body starts with
  counts as loaded. Neither "loaded" nor "used" ever falls, until Start over makes another body.
- **Cells never pass in a capillary,** or in any other vessel. They keep their order and a gap, and
  move only the way that the blood runs. Only the front cell can leave, once it's past the vessel's
  end. It joins the back of a vessel that meets its own there, with the same oxygen.
- **A cell doesn't leap at a fork.** It enters its next vessel no deeper than twice the distance
  that's worked out for that vessel's blood in one tick.
- **A cell releases oxygen only to tissue that's poorer than it is,** which means less full. Tissue
  that's emptier by an eighth of its capacity or more takes any unit that it's offered.
- **Oxygen seeps only between patches that are side by side** in the tissue's grid.
- **Cells load oxygen only in a lung,** and never release it there. Nothing but loading and
  releasing changes what a cell holds.
- **Every patch has a vessel to call to when it's hungry.**
- **The panel's census and ledger are the blood's own.** The census counts every cell by the oxygen
  that it holds, even one that's out of sight in a removed bypass. The ledger's figures are rounded
  to whole units, and still add up.

### The tools

The rules here and under Measuring say what one change does, such as one pinch or one removal.

- **With Pinch, a click on a clip frees a clip that's there,** and never adds another.
- **Where a click with Pinch adds a clip, a second on the same spot frees that clip and changes no
  other,** if nothing else has changed meanwhile. That's at any zoom, whatever clips and bypasses
  there are.
- **No tool moves a cell or any oxygen,** or changes the ledger.
- **No blood flows in a pinched vessel, and no cell moves in it, enters it or leaves it.** Pinch
  clips or frees one vessel, and never the heart. Nothing else does, except that a clip goes with
  its bypass.
- **A new bypass adds one empty vessel,** and leaves the others, their clips and widths, and the
  tissue as they were. One that's refused changes nothing.
- **The body's own vessels can never be taken out,** or change their course. A bypass that's out
  stays out.
- **No blood runs through a bypass that's out,** apart from the cells that it still held. No cell
  enters it, the heart drives nothing along it, and once it's empty and still it stays so.
- **The number that's still to come back is exactly the cells in removed bypasses.** It and the
  cells in all other vessels make 24,000.
- **No tool can find a bypass that's out.** Pinch, Measure, Look and a click with Bypass never pick
  it, and it has no clip or probe.
- **Taking a bypass out leaves every other vessel its course, its width, its clip and its probe,**
  and the tissue as it was. A miss changes nothing in the body.
- **A brush changes only the tissue that it crosses,** and Rest stops that tissue working, whatever
  made it work.
- **Switching Cramps off stops the cramps.** While the body plays with Cramps off, every sixth tick
  ends any cramp, and no new one begins after that.
- **Start over grows the next body only after a yes,** or after finding no work to lose.

### Measuring

- **A probe counts every cell exactly once,** however fast it passes. So cells_in less cells_out is
  the change in cells_inside, and oxygen_out is just what the leaving cells held.
- **Measuring changes nothing.** Putting a probe on or taking it off leaves the body and its clock
  just as they were, and a probe can only read the body.
- **A reading never changes once it's in the record.** The record keeps to its limit, and drops its
  oldest reading only when it's full.
- **The probes keep to their limit,** with none on the heart and no two on one stretch. A new
  probe's number is above all that came before it on that body, an arrow never turns, and a refusal
  changes nothing.

## What's only tested

Nothing in this section is proved. The proofs don't rule out a crash or a hang. Nor do they say that
anything happens: a body whose cells had all jammed would keep every rule above.

### Cells and oxygen

- No two cells start with the same id. That there are 24,000 to begin with is also checked each time
  that a body is made.
- Whatever bypasses and clips there are, red cells never jam for good where the blood runs on. A
  ring of packed vessels moves as one, and a cell that's been kept waiting at a merge goes first.
- Cells move at the blood's speed, all the way round the body, and favor the faster branch. The
  blood's distance in a tick is worked out rightly, and a cell that has crossed a fork goes no
  farther in the same tick.
- The gaps and lengths suit each vessel, and vessels that meet are drawn so.
- As much blood leaves a junction as arrives, crowding slows a vessel, and flows waver.
- Cells fill up in the lungs, and feed the tissue from capillaries, arteries, veins and bypasses.
  They offer a unit when they should, and it goes to the patch beside the cell.
- Little oxygen seeps farther than the next patch in one step.
- Work and cramps make tissue work, and that makes it hungry. A hungry patch calls to the right
  vessel, and its supply widens, whichever way that runs and whatever it comes through.
- The panel has the right share of tissue that's hungry.

### The tools

- The page keeps one body until Start over. A click or a key makes the change that it should, just
  once and with no other.
- A click finds the clip, the vessel, the cell or the tissue that's under the pointer, by the rules
  under "What a click takes", and the cursor shows that. The tests compare clicks with the shaders'
  own shapes of clips and vessels, at several zooms.
- Blood runs again when a pinch is let go.
- The right lines are accepted as bypasses, up to the limit. A bypass feeds what's beyond a pinch,
  and carries cells whichever way it's drawn.
- A removed bypass's cells do come back, and keep their oxygen meanwhile. The page shows how many
  are left.
- A bypass that's out is gone from the picture, and a new one can't be sewn to it. The other vessels
  stay joined, and undoing a bypass at once leaves the flow as it was.
- A patch stays free of its cramp for as long as it should after Rest.
- Start over finds the work that there is to lose. Its question works by the keys, fits a phone, and
  is never covered by a message, a tooltip or the guide.

### Measuring

- Each reading reaches the record as it was taken, and nothing but Start over begins a new record.
- A reading's flows, fork, crowding, width and actions are right, and so are the arrow's first
  direction, the cards, the charts and the file. Four cards fit a laptop and a phone, and don't
  shift the picture.
- The first experiment, above, goes as it says.

### The picture

- The picture and the panel show what's in the world, and a capillary's cells are drawn in their
  order. The tests look for each kind of thing by its color, and check one close view cell by cell.
  They use a software GPU, so the frame rate on a real one hasn't been measured.

## The code

    stet prove    # proves the claims, in about a minute
    stet test     # takes some twenty minutes, since the tests' GPU is drawn in software

The code is in site/src. Start with world.stet, which runs one tick, and go on to changes.stet,
which has what students can do to the world. The cells and the oxygen are kept in whole numbers, in
rules, whose claims say what one move can do. Those in world.stet, changes.stet and
life/traffic.stet say which moves a tick or a tool may make.

| Folder | What's in it |
|-|-|
| rules | The files of cells and the oxygen's ledger, with their claims |
| body | The anatomy, the lace, new bypasses, and the solver for pressure. The end of network.stet says what it means for a bypass to be out |
| life | The flow; filling the vessels, the traffic, forks and jams; the tissue, the exchange of oxygen and widening; and the panel's tally |
| shape | The shapes of vessels and clips, which the picture and the clicks share |
| click | What a click takes, with each tool |
| measure | Probes, their readings and the record, and the cards' figures and charts |
| picture | The shaders, the microscope, and how a probe looks |
| ui | The tools, the panel and its cards, and the loop of frames |
| trials | Tests that run a whole body, with a file for each subject |
| page | Tests that open the page, besides app.tests |

A module's own tests are beside it. The places and messages that many tests share are in
fixtures.tests. Their shared steps are in helpers.tests, or for the page, in page/helpers.tests.

The page uses Stet's look, icons, dialog, toasts, tooltips, shortcuts and gestures, and the zoom
rules and buttons of extra/zoomable. It leaves the `Zoomable` view, which takes every drag and would
enlarge the canvas's pixels. Here a drag belongs to the tool in hand, and the GPU redraws at each
scale. Stet has no part for charts, so the cards' are plain SVG.
