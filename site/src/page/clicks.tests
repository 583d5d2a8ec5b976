// What a click takes, as a student meets it on the page.
import shading { vec2 }
import test_tabs { BrowserTab, css }
import ../fixtures { artery, in_heart, is_near, no_vessel }
import ./helpers {
  canvas, click_on, click_pixel, closest, colors_near, does_start_over_ask, download, is_lime,
  is_teal, open_at_zero, open_body, pixel_of, play_for, show, sweep, use_tool, zoom_in,
}

with test_tabs

test "a click on the ring of the main artery's clip lets it go" {
  set_time_limit(10m)
  tab = open_at_zero()
  click_on(tab, [artery])
  play_for(tab, 3100ms)
  use_tool(tab, "Pinch", [vec2(-500, 10)])
  play_for(tab, 3s)
  show(tab)
  expect colors_near(tab, vec2(-500, 10), 60).any(is_lime)

  click_pixel(tab, 334.0, 367.0)
  show(tab)
  expect not colors_near(tab, vec2(-500, 40), 60).any(is_lime)
  before = download(tab).size
  play_for(tab, 2200ms)
  [pinched, released, open, ..] = download(tab)[before - 1..] else panic("there are two more")
  expect 150.0 < pinched.flow < 175.0 and released.actions == "release" and open.flow > 400.0
}

test "from afar, a clip is drawn larger, and a click on its very tip still frees it" {
  set_time_limit(10m)
  tab = open_body()
  for control in ["Pause", "Pinch"] { tab.click(control) }
  click_on(tab, [vec2(-500, 10)])
  show(tab)

  (x, y) = pixel_of(tab, vec2(-500, 10))
  tip = List
    .filled_by(35, k => y + F64(k))
    .last_where(row => is_lime(tab.color_at(canvas(), x, row)))
  click_pixel(tab, x, tip else panic("there's a clip"))
  tab.click("Start over")
  expect not tab.is_visible("Keep going")
}

test "close up, a click in a widened artery takes the artery, and not what it hides" {
  set_time_limit(10m)
  tab = open_at_zero()
  use_tool(tab, "Pinch", [artery])
  play_for(tab, 30s)
  zoom_in(tab, closest)

  tab.click("Measure")
  click_pixel(tab, 505.0, 170.0)
  expect tab.texts(css(".probe h3")) == ["Probe 1 artery"]
  tab.click("Remove probe 1")
  click_pixel(tab, 505.0, 660.0)
  click_pixel(tab, 495.0, 50.0)
  expect tab.texts(css(".probe h3")) == ["Probe 2 artery", "Probe 3 capillary"]

  // Only the artery's clip would reach across the middle of the picture.
  tab.click("Pinch")
  click_pixel(tab, 505.0, 170.0)
  show(tab)
  expect is_lime(tab.color_at(canvas(), 410.0, 415.0))

  // The clip keeps clear of the junction, so this isn't on it, but it's on the same stretch.
  click_pixel(tab, 505.0, 170.0)
  show(tab)
  expect not [410.0, 710.0].any(x => is_lime(tab.color_at(canvas(), x, 415.0)))
}

test "close up, a click on a bypass's wall takes the bypass, with Measure or to take it out" {
  set_time_limit(10m)
  tab = open_at_zero()
  tab.click("Bypass")
  sweep(tab, [vec2(0, -300), vec2(0, 300)])
  zoom_in(tab, closest)
  show(tab)
  expect is_teal(tab.color_at(canvas(), 445.0, 300.0))

  tab.click("Measure")
  click_pixel(tab, 445.0, 300.0)
  expect tab.texts(css(".probe h3")) == ["Probe 1 bypass"]
  tab.click("Bypass")
  click_pixel(tab, 445.0, 300.0)
  expect tab.count(css(".probe")) == 0
}

test "the heart's channel takes no probe and no clip, and only Measure says so" {
  set_time_limit(10m)
  tab = open_at_zero()
  click_on(tab, [in_heart])
  expect tab.is_visible(no_vessel) and tab.count(css(".probe")) == 0

  use_tool(tab, "Pinch", [in_heart])
  expect tab.count(css(".toast")) == 1 and not does_start_over_ask(tab)
}

// ## A second click with Pinch

// Which of the pixels round this one show a clip.
fn clips_round(tab: BrowserTab, x: F64, y: F64) -> List<Bool> {
  show(tab)
  List.filled_by(13 * 13, k => {
    is_lime(tab.color_at(canvas(), x + F64(k % 13 - 6) * 4.0, y + F64(k / 13 - 6) * 4.0))
  })
}

test "a second click lets the main artery go, though its squeeze has uncovered a capillary" {
  set_time_limit(10m)
  (x, y) = each((343.0, 312.0), (349.0, 450.0))
  tab = open_at_zero()
  click_on(tab, [artery])
  zoom_in(tab, 3)
  tab.click("Pinch")
  for _ in 0..2 { click_pixel(tab, x, y) }
  expect not clips_round(tab, x, y).has(true)

  play_for(tab, 2500ms)
  [first, second] = download(tab) else panic("there are two readings")
  expect first.actions == "pinch release"
    and is_near(first.flow, 512.2)
    and is_near(second.flow, 507.8)
}

test "from farther off, one click or three leave a clip, and two or four leave none" {
  set_time_limit(10m)
  (presses, x, y) = each((0, 501.0, 301.0), (0, 489.0, 334.0), (2, 317.0, 220.0))
  (clicks, tab) = (each(2, 4), open_at_zero())
  zoom_in(tab, presses)
  tab.click("Pinch")
  for _ in 1..clicks { click_pixel(tab, x, y) }
  expect does_start_over_ask(tab)
  click_pixel(tab, x, y)
  expect not does_start_over_ask(tab)
}

type Means = mouse | finger | keys

test "a second click, tap or Enter leaves nothing for Start over to ask about" {
  set_time_limit(10m)
  (means, tab) = (each(Means.all), open_at_zero())
  tab.press_in(canvas(), "p")
  tab.press("shift+up")
  for has_clip in [true, false] {
    match means {
      :mouse => click_pixel(tab, 501.0, 301.0)
      :finger => click_pixel(tab, 501.0, 301.0, pointer: :finger)
      :keys => tab.press_in(canvas(), "enter")
    }

    expect does_start_over_ask(tab) == has_clip
  }
}

test "of two bypasses along one line, a second click frees the second, and never shuts the first" {
  set_time_limit(10m)
  tab = open_at_zero()
  for _ in 0..2 {
    use_tool(tab, "Bypass", [vec2(0, -300), vec2(0, 300)])
    use_tool(tab, "Measure", [vec2(0, 150)])
  }

  zoom_in(tab, closest)
  tab.click("Pinch")
  for _ in 0..2 {
    click_pixel(tab, 460.0, 168.0)
    play_for(tab, 1200ms)
  }

  expect download(tab).map(row => (row.probe, row.vessel, row.flow > 0.0, row.actions)) == [
    (1, "bypass", true, "pinch bypass"),
    (2, "bypass", false, "pinch bypass"),
    (1, "bypass", true, "release"),
    (2, "bypass", true, "release"),
  ]
}

test "Measure takes the capillary that a squeeze has uncovered, while Pinch rings the clip" {
  set_time_limit(10m)
  tab = open_at_zero()
  zoom_in(tab, 3)
  tab.click("Pinch")
  tab.point_at(canvas(), 343.0, 312.0)
  before = ringed_round(tab, 343.0, 312.0)
  click_pixel(tab, 343.0, 312.0)
  tab.point_at(canvas(), 343.0, 312.0)
  expect before.has(true) and ringed_round(tab, 343.0, 312.0) == before

  tab.click("Measure")
  click_pixel(tab, 343.0, 312.0)
  expect tab.texts(css(".probe h3")) == ["Probe 1 capillary"]
}

// Which of the pixels in a line down through this one show the cursor's white outline.
fn ringed_round(tab: BrowserTab, x: F64, y: F64) -> List<Bool> {
  show(tab)
  List.filled_by(120, k => {
    color = tab.color_at(canvas(), x, y + F64(k - 30))
    min(color.r, min(color.g, color.b)) == 255
  })
}
