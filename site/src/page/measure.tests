// Probes, as a student meets them on the page.
import shading { Vec2, vec2 }
import test_tabs { BrowserTab, TestColor, css, open_tab, wait }
import ../fixtures {
  artery, dark, detour, detour_middle, fast_branch, lower_vein, lung, lung_vein, no_vessel,
  slow_branch, upper_vein,
}
import ./helpers {
  canvas, click_on, color_of, colors_near, download, open_at_zero, open_body, pixel_of, play_for,
  show, sweep,
}

with test_tabs

fn is_sky_blue(c: TestColor) -> Bool { c.b > 220 and c.g > 160 and c.r < 100 }
fn is_white(c: TestColor) -> Bool { min(c.r, min(c.g, c.b)) > 200 }

// Whether there's a probe's outline just outside the main artery, at this x.
fn is_outlined(tab: BrowserTab, x: F32) -> Bool {
  any y in 30..60 { is_sky_blue(color_of(tab, vec2(x, F32(-y)))) }
}

test "the picture shows a probe's stretch, number and arrow, until it's clicked again" {
  set_time_limit(10m)
  tab = open_body()
  tab.click("Pause")
  tab.click("Measure")
  click_on(tab, [artery])
  show(tab)
  expect is_outlined(tab, -1020) and is_outlined(tab, -920) and not is_outlined(tab, -860)

  // The arrow's barbs are at the end that's away from the heart.
  expect colors_near(tab, artery + vec2(14, 15), 6).any(is_white)
  expect not colors_near(tab, artery + vec2(-14, 15), 6).any(is_white)

  (tag, (x, y)) = (tab.bounding_box(css(".tags .tag", text: "1")), pixel_of(tab, artery))
  expect (tag.x + tag.width / 2.0 - x).abs() < 5.0
    and 20.0 < (tag.y + tag.height / 2.0 - y).abs() < 45.0

  click_on(tab, [vec2(-930, 0)])
  show(tab)
  expect not is_outlined(tab, -1020) and tab.count(css(".tag")) == 0
}

test "there can be four probes, and the record keeps every whole second of each" {
  set_time_limit(10m)
  tab = open_at_zero()
  tab.click("Bypass")
  sweep(tab, detour)
  tab.click("Measure")
  click_on(tab, [artery, lower_vein, slow_branch, detour_middle, upper_vein, dark])
  expect tab.is_visible("There are four probes already. Take one off first.")
  expect tab.is_visible(no_vessel)
  expect tab.texts(css(".probe h3"))
    == ["Probe 1 artery", "Probe 2 vein", "Probe 3 capillary", "Probe 4 bypass"]
  expect tab.is_disabled("Download readings")

  play_for(tab, 3500ms)
  tab.click("Remove probe 2")
  click_on(tab, [lower_vein])
  expect tab.texts(css(".tags .tag")) == ["1", "3", "4", "5"]
  play_for(tab, 1700ms)
  rows = download(tab)
  expect rows.map(row => "{row.second}:{row.probe}").join(" ")
    == "1:1 1:2 1:3 1:4 2:1 2:2 2:3 2:4 3:1 3:2 3:3 3:4 4:1 4:3 4:4 5:1 5:3 5:4 5:5"
  expect rows.all(row => row.actions == if row.second == 1 { "bypass" } else { "" })

  // Each card has its own probe's latest reading.
  for row in rows[15..] {
    shown = tab.texts(css(".probe[aria-label='Probe {row.probe}'] dd"))
    expect shown[..2] + shown[3..]
      == ["{row.flow} pL/s", "{row.cells_out} cells/s", "{row.crowding}%", "{row.width}%"]
  }

  wait(2s)
  expect download(tab) == rows
}

test "probes in a lung and its vein are named so, on their cards and in the file" {
  set_time_limit(10m)
  tab = open_at_zero()
  click_on(tab, [lung, lung_vein])
  play_for(tab, 2s)
  expect tab.texts(css(".probe h3")) == ["Probe 1 lung", "Probe 2 lung vein"]
  expect download(tab)[..2].map(row => "{row.second} {row.vessel} {row.flow}")
    == ["1 lung 21.058", "1 lung_vein 247.922"]
}

test "losing the GPU loses no reading, and the probe goes on when it's back" {
  set_time_limit(10m)
  tab = open_at_zero()
  click_on(tab, [artery])
  tab.click("Play")
  wait(1500ms)
  before = download(tab)
  tab.lose_gpu(missing_for: 1s)
  wait(500ms)
  expect before.size == 1 and download(tab) == before
  wait(2500ms)
  after = download(tab)
  expect after.size == 2 and after[0] == before[0] and (after[1].second, after[1].probe) == (2, 1)
}

test "one control picks what every card charts, and each chart marks a pinch and its release" {
  set_time_limit(10m)
  tab = open_at_zero()
  click_on(tab, [artery, slow_branch])
  tab.click("Pinch")
  for _ in 0..2 {
    play_for(tab, 1100ms)
    click_on(tab, [artery])
  }

  play_for(tab, 1100ms)
  expect tab.count(css("line.deed-pinch")) == 2 and tab.count(css("line.deed-release")) == 2
  expect tab.texts(css(".probe text.flag")) == ["pinch release", "pinch release"]
  expect tab.texts(css("[aria-label='Probe 1'] text.axis")) == ["0 s", "Flow (pL/s)", "120 s"]
  expect tab.texts(css("[aria-label='Probe 1'] text.level")) == ["0", "200", "400", "600"]
  expect tab.texts(css("[aria-label='Probe 1'] .shares"))
    == ["Took 100% of the blood and 100% of the cells at its fork."]

  tab.type("Chart", "Width")
  expect tab.count(css(".probe text.axis", text: "Width (%)")) == 2
  expect tab.texts(css("[aria-label='Probe 1'] text.level")) == ["0", "50", "100"]
  expect tab.attribute(css("[aria-label='Probe 1'] path"), "d")
    == "M38.3 12.0h0L40.7 12.0L43.0 12.0"
}

const four_places: List<Vec2> = [artery, lower_vein, slow_branch, upper_vein]

test "at 1366 by 768, the whole leaf and four cards show, and no probe shifts the picture" {
  set_time_limit(10m)
  tab = open_at_zero()
  tab.click("Work")
  picture = tab.bounding_box(canvas())
  tab.press("m")
  for place in four_places {
    click_on(tab, [place])
    expect tab.bounding_box(canvas()) == picture
  }

  play_for(tab, 1100ms)
  expect tab.bounding_box(canvas()) == picture and tab.is_disabled("Zoom out")
  cards = tab.bounding_boxes(css(".probe"))
  expect cards.size == 4 and not tab.overflows_horizontally(css(".probe, .probe dl > div, aside"))
  for box in cards + [picture] {
    expect 0.0 <= box.y and box.y + box.height <= 768.0 and box.x + box.width <= 1366.0
  }

  expect not cards.any(card => card.overlaps(picture))
}

test "with six tools, the controls still take one row in a smaller window" {
  set_time_limit(10m)
  tab = open_tab("/")
  for width in [1100, 1200, 1241, 1366] {
    tab.resize(width, 700)
    expect (tab.bounding_box("Things to try").y - tab.bounding_box("Work").y).abs() < 10.0
  }
}

test "on a phone, a tap places a probe and a drag doesn't, and four cards fit" {
  set_time_limit(10m)
  tab = open_body(device: :phone)
  tab.tap("Measure")
  picture = tab.bounding_box(canvas())
  tab.finger_down(canvas(), 200.0, 150.0)
  tab.finger_move(canvas(), 260.0, 150.0)
  tab.finger_up()
  for place in four_places { sweep(tab, [place], pointer: :finger) }
  wait(2s)
  expect tab.texts(css(".probe h3"))
    == ["Probe 1 artery", "Probe 2 vein", "Probe 3 capillary", "Probe 4 vein"]
  expect tab.bounding_box(canvas()) == picture
  for width in [390, 360, 320] {
    tab.resize(width, 700)
    expect not tab.overflows_horizontally(css("html, .toolbar button, .probe, .probe dl > div"))
  }

  tab.tap("Remove probe 3")
  wait(100ms)
  expect tab.texts(css(".probe .tag")) == ["1", "2", "4"]
}

test "the guide's experiments use probes, and it still fits a small laptop" {
  set_time_limit(10m)
  tab = open_tab("/")
  tab.resize(1366, 680)
  tab.click("Things to try")
  [fork, _, _, tourniquet, _] = tab.texts(css(".guide li")) else panic("there are five")
  expect fork.contains("a probe on each branch") and tourniquet.contains("Put a probe on it")
  expect tourniquet.contains("The main artery is the thick red vessel")
  (guide, close) = (tab.bounding_box(css(".guide")), tab.bounding_box("Close"))
  expect close.y + close.height < guide.y + guide.height <= 680.0
}

test "at 22 seconds, the cards of two branches give their shares of one fork" {
  set_time_limit(10m)
  tab = open_at_zero()
  click_on(tab, [slow_branch, fast_branch])
  play_for(tab, 22_500ms)
  expect tab.texts(css(".shares")) == [
    "Took 30% of the blood and 11% of the cells at its fork.",
    "Took 70% of the blood and 89% of the cells at its fork.",
  ]
}
