# Reviews

Bugs 1 to 6 have since been dealt with, and README.md says what holds today.

## 2027-01-08, of 0188ea3

Places are in the body's micrometers. Each bug was seen on the page, in Chromium with the tests'
GPU, on the first body at 1366 by 768, starting paused at 0 seconds with Cramps off.

### Bugs, worst first

**1. A few bypasses round the heart stop the red cells, while the blood runs on without them.**

- Input: put a probe on the main artery at (-980, 0). With Bypass, drag from (-1030, 0) to
  (-1225, 0), which is from one end of the heart to the other, five times. Play for a minute.
- Right answer: cells keep going round. README.md says that they "move at the blood's speed, all the
  way round the body, and favor the faster branch", and allows 24 bypasses. With four of these, the
  artery carries about 1,000 cells a second, and 0% of the tissue is hungry.
- What it did: the cells jam in the eighth second, and from then on only get out of the heart in
  rare spurts. Readings 9, 10, 12 and 13 have flows of 543 to 619, and no cells at all. Reading 55
  has flow 1369.270, with none in, out or inside. Then a bypass has flow 73.600 and the great vein
  at (-980, -800) has 728.230, and both are packed with cells of which none leaves. The arteries and
  the lace are drawn with only plasma, and 97% of the tissue is hungry. Nothing says why.
- Two such bypasses are enough with a clip at (-800, 0): reading 35 has flow 79.356 and no cells.
- Off the page, eight that bow out by (-1100, -100) did the same, and were still jammed after 11
  minutes. The jam only cleared once three had been taken out, though six alone never began one.

**2. A removed bypass can choke an artery for most of a minute.**

- Input: put probes on the artery at (-520, 602), and on its branch at (-536, 640). Draw a bypass
  from (203, -847) to (-513, 637), play for a minute, click it at (-162, -110), and play on.
- Right answer: its cells are back within seconds. README.md says "Into an artery or a vein that
  takes a few seconds", and all three vessels at that junction are arteries.
- What it did: they were still coming out 50 seconds later. Over readings 71 to 120, the artery's
  flow was about 8.5, and the branch was 99% crowded. In a body that never had the bypass, those are
  about 12.5 and 55%. A class that tries one route and then another is still measuring the first.

**3. Close up, a click on a bypass's wall misses it.**

- Input: draw a bypass from (0, -300) to (0, 300), and press Zoom in until it's disabled. With
  Bypass, click the picture's pixel (445, 300), which is on the teal wall.
- Right answer: the bypass goes, since the click is on it. The hint says "Click a bypass to take it
  out."
- What it did: it said "There's no bypass there." Measure, at the same pixel, put its probe on the
  artery that the wall hides.

### For the owner to decide

README.md names both of these gaps.

- **A removed bypass can go on emptying, unseen, for ten minutes.** Draw one from (1155, -150) to
  (-589, -735), and take it out after a minute: its 471 cells took 616 seconds to come back. Of 109
  random bypasses, 10 took over 100 seconds. Meanwhile the capillaries there can be packed and run
  at half speed, and nothing on the page says so. Is that what "no blood runs through it" should
  allow?
- **Cells in a removed bypass are out of sight for as long as clips keep its ends still.** In random
  play that hid up to 5,234 cells, while the census said 24,000.

### What else was tried, and held

- Off the page, with the same code for the body and the probes: the first 1,000 bodies, an hour of
  play with Cramps on and another with it off, and 240 mixes of up to three bypasses and two clips,
  none of which jammed.
- 12,000 random uses of the tools, with some 20,000 readings. No cell was lost, doubled or out of
  order, the ledger and each probe's counts added up, and no share of a fork was over 100%.
- On the page: taking a probed bypass out twice while the GPU was away, typing in the chart's menu,
  resizing while zoomed in, and where Start over's question lies in 31 windows. At 320 by 454 its
  yes lies over the toolbar's button, but a double tap there was ignored.
- A real GPU wasn't tried.

## 2027-01-08, of dc23c83

This one looked where the first didn't: at what a click lands on, at the guide's experiments, and at
the served page in a plain Chromium, with a software GPU. The code hasn't changed, so the bugs above
still stand. Those below are smaller than the jam. Each was seen on the page, on the first body at
1366 by 768 with Cramps off. Places are in micrometers, and pixels are the picture's.

### Bugs, worst first

**4. A bypass that's drawn over another can't be pinched or measured.**

- Input: pause, and draw a bypass from (-900, -6) to (-848, -841). Put a probe on its middle, at
  (-874, -423). Draw it again along the same line, as the ticket's cases do. Pinch its middle, and
  play for ten seconds.
- Right answer: the bypass that shows is shut, or at least a second click can shut it. README.md
  says that Pinch "clips a vessel shut", and that Measure takes "any vessel but the heart".
- What it did: the clip went on the first bypass, which is hidden. The picture has red cells running
  right through the clip, inside the outline of a probe whose card says 0.000 pL/s and 0% crowding.
  Eight more clicks along the line only freed and shut the hidden one in turn. With both drawn
  first, Measure took the hidden one too, and a second click took that probe off.

**5. A click on the ring of an artery's clip adds another clip, and leaves the artery shut.**

- Input: with the whole leaf in view, put a probe at (-980, 0), and pinch the main artery at
  (-500, 10). Click the green ring at the clip's end, at pixel (334, 367).
- Right answer: the clip lets go, since the click is on it. The same click frees nearly any clip on
  a branch or a capillary in this view, so a student has learned that it does.
- What it did: it pinched a capillary, whose clip lies half under the first. The flow stayed at
  about 165 pL/s, where it had been 506, and the chart marked a second "pinch" and no "release".
- Off the page, that happened on 27 of the main artery's 41 stretches. At four times the size, the
  ring freed none of the 41, and at eight times it freed none of 809 clips on arteries, veins and
  capillaries. Where it doesn't pinch a neighbor, it does nothing and says nothing.

**6. Close up, a click in a widened artery's blood misses it, or takes a capillary that it hides.**

- Input: pinch (-980, 0), play for 30 seconds, and pause. Press Zoom in until it's disabled. With
  Measure, click pixels (505, 170) and (505, 660), which are both in the main artery's blood.
- Right answer: each is a click on the artery. The guide has a class widen vessels and measure them.
- What it did: the first put a probe on a capillary, and Pinch there clipped that capillary. The
  second said "There's no vessel there to measure."
- Off the page, of 5,000 such clicks in that body's arteries, 8% missed and 3% took a capillary. In
  a fresh body none missed, and 1% took a capillary. Bug 3 is like this, but is of a bypass's wall.

### What else was tried, and held

- Off the page: a clip and then a bypass beside it at some 90 places on the large vessels, and a
  clip near the root of seven of the artery's branches. Also four minutes with the whole leaf
  working, alone and with a clip on a vein, a shunt, or one bypass round the heart. None jammed.
- At 429 busy capillary forks, at rest or working, the faster branch's share of two minutes' cells
  was never over 3 points below its share of the blood, except at four where the blood split evenly.
- On the page: destroying the GPU's device three times, crashing the GPU's process, leaving and
  coming back, and windows from 300 by 20 to 5000 by 2800. The body and its probe ran on.
- Shortcuts with Caps Lock, after Remove and under a dialog, opening the guide in the middle of a
  drag or a touch, letting a drag go over the panel, a shaky click, a tablet and a phone.
- Five minutes with four probes, a real download, and 30 uses of Start over. Memory stayed level.
- A real GPU still wasn't tried, nor any browser but Chromium.
