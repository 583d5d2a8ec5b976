// Whatever a mouse can do to the body, the keys can too.
import shading { Vec2, vec2 }
import test_tabs { BrowserTab, css, open_tab, wait }
import ./helpers {
  canvas, color_of, colors_near, is_dark, is_lime, is_orange, is_teal, open_body, show,
}

with test_tabs

// Moves the crosshair by this many steps. It starts in the middle of the picture.
fn steer(tab: BrowserTab, right: Int, down: Int) {
  for _ in 0..right.abs() {
    tab.press(if right < 0 { "shift+left" } else { "shift+right" })
  }

  for _ in 0..down.abs() {
    tab.press(if down < 0 { "shift+up" } else { "shift+down" })
  }
}

test "the keys can pick a cell to follow" {
  set_time_limit(10m)
  tab = open_body()
  tab.press_in(canvas(), "l")
  steer(tab, -25, 0)
  tab.press("enter")
  wait(100ms)
  expect tab.has_text(css("figcaption"), "The ringed cell is in the heart")
}

// Where the crosshair is after this many steps from the middle, while the whole body is in view.
fn place_after(right: F32, down: F32) -> Vec2 { vec2(right, down) * 44.33 }

test "every tool works where the keys aim it, and the crosshair shows where that is" {
  set_time_limit(10m)
  tab = open_body()
  tab.click("Pause")
  tab.press_in(canvas(), "p")
  steer(tab, -21, 0)
  tab.press("enter")

  tab.press("w")
  steer(tab, 15, 9)
  tab.press("enter")
  steer(tab, 0, -18)
  tab.press("enter")
  tab.press("r")
  tab.press("enter")

  // The first bypass is given up, and the second goes out over the dark.
  tab.press("b")
  tab.press("enter")
  steer(tab, 0, -15)
  tab.press("escape")
  steer(tab, 6, 6)
  tab.press("enter")
  for (right, down) in [(0, -6), (6, 0), (0, 7)] { steer(tab, right, down) }
  tab.press("enter")

  // The crosshair stops at the edge of the picture, and comes straight back.
  tab.press("l")
  steer(tab, 0, -12)
  steer(tab, 20, 0)
  steer(tab, 0, 2)
  show(tab)
  expect colors_near(tab, place_after(-21, 0), 12).any(is_lime)
  expect colors_near(tab, place_after(-6, 9), 60).count(is_orange) > 2
  expect not colors_near(tab, place_after(-6, -9), 60).any(is_orange)
  expect colors_near(tab, place_after(-6, -23), 30).all(is_dark)
  expect colors_near(tab, place_after(3, -24), 30).any(is_teal)
  top = F32(-tab.bounding_box(canvas()).height / 24.0)
  expect color_of(tab, place_after(26, top + 2)).g > 235
}

test "the keys are explained while the picture has the focus, and the arrows alone still pan" {
  set_time_limit(10m)
  tab = open_body()
  expect not tab.is_visible(css(".stage .keys"))
  tab.press("tab")
  expect tab.is_focused(canvas()) and tab.is_visible(css(".stage .keys"))

  // Without the pan, these steps would stop far short of the heart.
  tab.press("l")
  tab.press("+")
  for _ in 0..6 { tab.press("left") }
  steer(tab, -17, 0)
  tab.press("enter")
  wait(100ms)
  expect tab.has_text(css("figcaption"), "The ringed cell is in the heart")
}

test "K pauses, even if it's held a little too long" {
  set_time_limit(10m)
  tab = open_tab("/")
  tab.key_down("k")
  tab.key_repeat("k")
  tab.key_up("k")
  expect tab.is_visible("Play")
}

test "holding any shortcut does just what one press does" {
  set_time_limit(10m)
  (key, repeats) = (each("w", "r", "p", "b", "l", "m", "k", "?"), each(1, 2))
  (tapped, held) = (open_tab("/"), open_tab("/"))
  tapped.press(key)
  held.key_down(key)
  for _ in 0..repeats { held.key_repeat(key) }
  held.key_up(key)
  expect held.screen() == tapped.screen()
}
