// Probes, as a student meets them on the page.
import shading { Vec2, vec2 }
import test_tabs { BrowserTab, TestColor, css, wait }
import ./helpers { canvas, color_of, colors_near, open_body, pixel_of, show, sweep }

with test_tabs

const artery = vec2(-980, 0)

fn is_sky_blue(c: TestColor) -> Bool { c.b > 220 and c.g > 160 and c.r < 100 }
fn is_white(c: TestColor) -> Bool { min(c.r, min(c.g, c.b)) > 200 }

// Uses the tool in hand at each place, and waits for a frame to carry that out.
fn click_on(tab: BrowserTab, places: [Vec2]) {
  for place in places { sweep(tab, [place]) }
  wait(100ms)
}

// Whether there's a probe's outline just outside the main artery, at this x.
fn is_outlined(tab: BrowserTab, x: F32) -> Bool {
  any y in 30..60 { is_sky_blue(color_of(tab, vec2(x, F32(-y)))) }
}

test "the picture shows a probe's stretch, number and arrow, until it's clicked again" {
  set_time_limit(10m)
  tab = open_body()
  tab.click("Pause")
  tab.click("Measure")
  click_on(tab, [artery])
  show(tab)
  expect is_outlined(tab, -1020) and is_outlined(tab, -920) and not is_outlined(tab, -860)

  // The arrow's barbs are at the end that's away from the heart.
  expect colors_near(tab, artery + vec2(14, 15), 6).any(is_white)
  expect not colors_near(tab, artery + vec2(-14, 15), 6).any(is_white)

  (tag, (x, y)) = (tab.bounding_box(css(".tags .tag", text: "1")), pixel_of(tab, artery))
  expect (tag.x + tag.width / 2.0 - x).abs() < 5.0
    and 20.0 < (tag.y + tag.height / 2.0 - y).abs() < 45.0

  click_on(tab, [vec2(-930, 0)])
  show(tab)
  expect not is_outlined(tab, -1020) and tab.count(css(".tag")) == 0
}
