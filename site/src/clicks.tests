// A click takes what shows under it. These are the ticket's cases, as a student meets them.
import shading { vec2 }
import test_tabs { BrowserTab, css, wait }
import ./helpers { canvas, click_on, colors_near, download, is_lime, open_at_zero, play_for, show }

with test_tabs

const artery = vec2(-980, 0)

fn click_pixel(tab: BrowserTab, x: F64, y: F64) {
  tab.point_at(canvas(), x, y)
  tab.pointer_down()
  tab.pointer_up()
  tab.hover(css(".hint"))
  wait(100ms)
}

fn flow_of(row: [Text]) -> F64 { row[3].to_float() else panic("not a number") }

test "a click on the ring of the main artery's clip lets it go" {
  set_time_limit(10m)
  tab = open_at_zero()
  click_on(tab, [artery])
  play_for(tab, 3100ms)
  tab.click("Pinch")
  click_on(tab, [vec2(-500, 10)])
  play_for(tab, 3s)
  show(tab)
  expect colors_near(tab, vec2(-500, 10), 60).any(is_lime)

  click_pixel(tab, 334.0, 367.0)
  show(tab)
  expect not colors_near(tab, vec2(-500, 40), 60).any(is_lime)
  play_for(tab, 2s)
  [pinched, released, open] = download(tab)[5..] else panic("there are eight readings")
  expect 150.0 < flow_of(pinched) < 175.0 and released[12] == "release" and flow_of(open) > 400.0
}
