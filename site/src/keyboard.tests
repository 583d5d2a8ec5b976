// Whatever a mouse can do to the body, the keys can too.
import test_tabs { BrowserTab, css, wait }
import ./helpers { canvas, open_body }

with test_tabs

// Moves the crosshair by this many steps. It starts in the middle of the picture.
fn steer(tab: BrowserTab, right: Int, down: Int) {
  for _ in 0..right.abs() {
    tab.press(if right < 0 { "shift+left" } else { "shift+right" })
  }

  for _ in 0..down.abs() {
    tab.press(if down < 0 { "shift+up" } else { "shift+down" })
  }
}

test "the keys can pick a cell to follow" {
  set_time_limit(10m)
  tab = open_body()
  tab.press_in(canvas(), "l")
  steer(tab, -25, 0)
  tab.press("enter")
  wait(100ms)
  expect tab.has_text(css("figcaption"), "The ringed cell is in the heart")
}
