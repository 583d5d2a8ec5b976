// A click takes what shows under it. These are the ticket's cases, as a student meets them.
import shading { vec2 }
import test_tabs { BrowserTab, css, wait }
import ./helpers {
  canvas, click_on, colors_near, download, is_lime, is_teal, open_at_zero, open_body, pixel_of,
  play_for, show, sweep,
}

with test_tabs

const artery = vec2(-980, 0)

fn click_pixel(tab: BrowserTab, x: F64, y: F64) {
  tab.point_at(canvas(), x, y)
  tab.pointer_down()
  tab.pointer_up()
  tab.hover(css(".hint"))
  wait(100ms)
}

fn flow_of(row: [Text]) -> F64 { row[3].to_float() else panic("not a number") }

test "a click on the ring of the main artery's clip lets it go" {
  set_time_limit(10m)
  tab = open_at_zero()
  click_on(tab, [artery])
  play_for(tab, 3100ms)
  tab.click("Pinch")
  click_on(tab, [vec2(-500, 10)])
  play_for(tab, 3s)
  show(tab)
  expect colors_near(tab, vec2(-500, 10), 60).any(is_lime)

  click_pixel(tab, 334.0, 367.0)
  show(tab)
  expect not colors_near(tab, vec2(-500, 40), 60).any(is_lime)
  before = download(tab).size
  play_for(tab, 2200ms)
  [pinched, released, open, ..] = download(tab)[before - 1..] else panic("there are two more")
  expect 150.0 < flow_of(pinched) < 175.0 and released[12] == "release" and flow_of(open) > 400.0
}

test "from afar, a clip is drawn larger, and a click on its very tip still frees it" {
  set_time_limit(10m)
  tab = open_body()
  for control in ["Pause", "Pinch"] { tab.click(control) }
  click_on(tab, [vec2(-500, 10)])
  show(tab)

  (x, y) = pixel_of(tab, vec2(-500, 10))
  tip = List
    .filled_by(35, k => y + F64(k))
    .last_where(row => is_lime(tab.color_at(canvas(), x, row)))
  click_pixel(tab, x, tip else panic("there's a clip"))
  tab.click("Start over")
  expect not tab.is_visible("Keep going")
}

fn zoom_all_the_way_in(tab: BrowserTab) {
  while tab.is_enabled("Zoom in") { tab.click("Zoom in") }
  wait(100ms)
}

test "close up, a click in a widened artery takes the artery, and not what it hides" {
  set_time_limit(10m)
  tab = open_at_zero()
  tab.click("Pinch")
  click_on(tab, [artery])
  play_for(tab, 30s)
  zoom_all_the_way_in(tab)

  tab.click("Measure")
  click_pixel(tab, 505.0, 170.0)
  expect tab.texts(css(".probe h3")) == ["Probe 1 artery"]
  tab.click("Remove probe 1")
  click_pixel(tab, 505.0, 660.0)
  click_pixel(tab, 495.0, 50.0)
  expect tab.texts(css(".probe h3")) == ["Probe 2 artery", "Probe 3 capillary"]

  // Only the artery's clip would reach across the middle of the picture.
  tab.click("Pinch")
  click_pixel(tab, 505.0, 170.0)
  show(tab)
  expect is_lime(tab.color_at(canvas(), 410.0, 415.0))

  // The clip keeps clear of the junction, so this isn't on it, but it's on the same stretch.
  click_pixel(tab, 505.0, 170.0)
  show(tab)
  expect not [410.0, 710.0].any(x => is_lime(tab.color_at(canvas(), x, 415.0)))
}

test "close up, a click on a bypass's wall takes the bypass, with Measure or to take it out" {
  set_time_limit(10m)
  tab = open_at_zero()
  tab.click("Bypass")
  sweep(tab, [vec2(0, -300), vec2(0, 300)])
  zoom_all_the_way_in(tab)
  show(tab)
  expect is_teal(tab.color_at(canvas(), 445.0, 300.0))

  tab.click("Measure")
  click_pixel(tab, 445.0, 300.0)
  expect tab.texts(css(".probe h3")) == ["Probe 1 bypass"]
  tab.click("Bypass")
  click_pixel(tab, 445.0, 300.0)
  expect tab.count(css(".probe")) == 0
}
