// Taking a bypass out, as a student meets it on the page.
import shading { Vec2, vec2 }
import test_tabs { BrowserTab, css, open_tab, wait }
import ../fixtures {
  artery, dark, is_near, lower, lower_middle, lower_vein, no_bypass, no_room, slow_branch, upper,
  upper_middle, upper_vein,
}
import ./helpers {
  canvas, click_on, click_pixel, color_of, colors_near, confirm_start_over, does_start_over_ask,
  download, is_dark, is_lime, is_teal, numbers, open_at_zero, open_body, pixel_of, play_for, show,
  sweep, use_tool,
}

with test_tabs

// Whether the last picture has a bypass's wall to the left or the right of a place.
fn has_wall(tab: BrowserTab, place: Vec2) -> Bool {
  any x in -20..20 { is_teal(color_of(tab, place + vec2(F32(x), 0))) }
}

test "a slip of the hand is gone before Play, and the chart marks it and its removal" {
  set_time_limit(10m)
  tab = open_at_zero()
  click_on(tab, [artery])

  // The body runs a little slow at this frame rate, so this goes on until reading 20 shows.
  play_for(tab, 19_500ms)
  while tab.texts(css(".probe dd"))[0] != "526.030 pL/s" { play_for(tab, 67ms) }
  use_tool(tab, "Bypass", upper)
  click_on(tab, [upper_middle])
  show(tab)
  expect colors_near(tab, upper_middle, 10).all(is_dark)

  play_for(tab, 1200ms)
  row = download(tab)[20]
  expect row.second == 21 and is_near(row.flow, 530.8) and row.actions == "bypass removal"
  expect tab.count(css("line.deed-bypass")) == 1 and tab.count(css("line.deed-removal")) == 1
  expect tab.texts(css(".probe text.flag")) == ["bypass removal"]
}

test "one of two bypasses goes with its probe's card, and no number is used again" {
  set_time_limit(10m)
  tab = open_at_zero()
  for trail in [upper, lower] { use_tool(tab, "Bypass", trail) }
  tab.click("Measure")
  click_on(tab, [upper_middle, lower_middle])
  use_tool(tab, "Bypass", [vec2(-880, -30)])
  expect tab.texts(css(".probe h3")) == ["Probe 2 bypass"] and tab.texts(css(".tags .tag")) == ["2"]
  show(tab)
  expect not has_wall(tab, upper_middle) and has_wall(tab, lower_middle + vec2(0, 100))

  play_for(tab, 2200ms)
  [first, second] = download(tab) else panic("there are two readings")
  expect first.probe == 2 and is_near(first.flow, 79.1) and is_near(second.flow, 45.9)

  // The lower has cells in it by now, and readings, and neither are lost with it.
  use_tool(tab, "Measure", [artery])
  use_tool(tab, "Bypass", [lower_middle])
  expect tab.texts(css(".probe h3")) == ["Probe 3 artery"] and download(tab) == [first, second]
  wait(300ms)
  show(tab)
  expect colors_near(tab, lower_middle - vec2(6, 0), 6).all(is_dark)
  expect numbers(tab, ".census h2 b") == [24_000]
}

test "a clip goes only with its own bypass, and then Start over doesn't ask" {
  set_time_limit(10m)
  tab = open_at_zero()
  use_tool(tab, "Bypass", upper)
  use_tool(tab, "Pinch", [upper_middle])
  use_tool(tab, "Bypass", upper)
  click_on(tab, [upper_middle])
  show(tab)
  expect colors_near(tab, upper_middle, 12).any(is_lime) and does_start_over_ask(tab)
  click_on(tab, [upper_middle])
  show(tab)
  expect colors_near(tab, upper_middle, 10).all(is_dark) and not does_start_over_ask(tab)
}

test "a miss is explained, and a drag from a bypass draws another" {
  set_time_limit(10m)
  tab = open_at_zero()
  use_tool(tab, "Bypass", upper)
  expect not tab.is_visible(no_bypass)
  click_on(tab, [each(artery, vec2(-700, -423), dark)])
  expect tab.is_visible(no_bypass)

  use_tool(tab, "Bypass", [upper_middle, vec2(-600, -400)])
  tab.click("Measure")
  click_on(tab, [upper_middle, vec2(-724, -620)])
  expect tab.texts(css(".probe h3")) == ["Probe 1 bypass", "Probe 2 bypass"]
}

test "at the limit, the refusal says how to make room" {
  set_time_limit(10m)
  tab = open_at_zero()
  for _ in 0..24 { use_tool(tab, "Bypass", upper) }
  expect not tab.is_visible(no_room)
  use_tool(tab, "Bypass", lower)
  expect tab.is_visible(no_room)

  // These come within one frame, which ends with as many bypasses as it began with.
  for trail in [[upper_middle], lower] { sweep(tab, trail) }
  show(tab)
  expect has_wall(tab, lower_middle)
}

test "by the keys, Enter twice takes a bypass out, and Enter and Escape leave it" {
  set_time_limit(10m)
  tab = open_body()
  tab.click("Pause")
  tab.press_in(canvas(), "b")
  tab.press("enter")
  for _ in 0..8 { tab.press("shift+up") }
  tab.press("enter")
  for _ in 0..4 { tab.press("shift+down") }
  for key in ["enter", "escape"] { tab.press(key) }

  // Going away and coming back is a line, and not a click.
  for key in ["enter", "shift+up", "shift+down", "enter"] { tab.press(key) }
  expect does_start_over_ask(tab)
  expect tab.is_visible("Drag from one vessel to another that's farther away.")

  for _ in 0..2 { tab.press_in(canvas(), "enter") }
  expect not does_start_over_ask(tab)
}

test "on a phone, a tap takes a bypass out, and two fingers that begin on it don't" {
  set_time_limit(10m)
  tab = open_body(device: :phone)
  for control in ["Pause", "Bypass"] { tab.tap(control) }
  sweep(tab, upper, pointer: :finger)

  (x, y) = pixel_of(tab, upper_middle)
  tab.finger_down(canvas(), x, y)
  tab.finger_down(canvas(), x, y + 20.0, finger: 2)
  tab.finger_move(canvas(), x, y + 90.0, finger: 2)
  tab.finger_up(finger: 2)
  tab.finger_up()
  expect tab.is_enabled("Zoom out") and does_start_over_ask(tab)

  // A finger seldom keeps quite still.
  tab.click("Show all")
  tab.finger_down(canvas(), x, y)
  tab.finger_move(canvas(), x + 2.0, y + 1.0)
  tab.finger_up()
  expect not does_start_over_ask(tab)
}

test "the hint and the guide say how to take a bypass out, and the hint doesn't shift the picture" {
  set_time_limit(10m)
  tab = open_tab("/")
  tab.resize(each(1100, 1366), 700)
  picture = tab.bounding_box(canvas())
  tab.click("Bypass")
  expect tab.has_text(css(".hint"), "Click a bypass to take it out.")
  expect tab.bounding_box(canvas()) == picture
  tab.click("Things to try")
  expect tab.texts(css(".guide li"))[4].ends_with("click the shunt with Bypass to take it out.")
}

// ## The cells that are still to come back

// The number that the page gives, or none if it has no such line.
fn still_to_come(tab: BrowserTab) -> Int? {
  line = try tab.texts(css(".to-come")).first()
  number = line.strip_prefix("Red cells still to come back from removed bypasses: ")
  number?.replace(",", "").to_int() else panic("the line is misworded")
}

test "the page counts the cells that a clip keeps in a removed bypass, until they're back" {
  set_time_limit(10m)
  tab = open_at_zero()
  use_tool(tab, "Bypass", lower)
  click_on(tab, [lower_middle])
  expect still_to_come(tab) is none

  use_tool(tab, "Bypass", upper)
  play_for(tab, 20s)
  use_tool(tab, "Pinch", [artery])
  use_tool(tab, "Bypass", [upper_middle])
  held = still_to_come(tab) else 0
  expect 280 < held < 300
  play_for(tab, 3s)
  expect still_to_come(tab) == held and numbers(tab, ".census h2 b") == [24_000]

  use_tool(tab, "Pinch", [artery])
  play_for(tab, 200ms)
  expect 0 < (still_to_come(tab) else 0) < held
  play_for(tab, 4s)
  expect still_to_come(tab) is none
}

test "one number counts the cells of several removed bypasses" {
  set_time_limit(10m)
  tab = open_at_zero()
  for _ in 0..4 { use_tool(tab, "Bypass", upper) }
  play_for(tab, 20s)
  use_tool(tab, "Pinch", [artery])
  for total in [281, 546, 815, 1073] {
    use_tool(tab, "Bypass", [upper_middle])
    expect still_to_come(tab) == total
  }

  expect tab.texts(css(".to-come"))[0].ends_with(": 1,073")
  expect tab.texts(css(".census h2 b")) == ["24,000"]
}

test "that line is in sight with four probes, blocks no tool, and goes at Start over" {
  set_time_limit(10m)
  tab = open_at_zero()
  (width, height) = each((1366, 768), (390, 700), (320, 568))
  use_tool(tab, "Bypass", upper)
  tab.click("Measure")
  click_on(tab, [artery, lower_vein, slow_branch, upper_vein])
  play_for(tab, 1s)
  tab.resize(width, height)
  tab.click("Bypass")
  wait(100ms)
  picture = tab.bounding_box(canvas())
  click_on(tab, [upper_middle])
  expect still_to_come(tab) is not none and tab.count(css(".probe")) == 4
  expect tab.bounding_box(canvas()) == picture

  // On a phone, the cards are far down the page.
  for target in [canvas(), "Remove probe 4"] {
    tab.hover(target)
    line = tab.bounding_box(css(".to-come"))
    expect 0.0 <= line.y and line.y + line.height < F64(height) and line.x + line.width < F64(width)
  }

  click_pixel(tab, 20.0, 20.0)
  expect tab.is_visible(no_bypass)

  // The line goes without waiting for a frame.
  tab.lose_gpu(missing_for: 5s)
  confirm_start_over(tab)
  expect still_to_come(tab) is none
}
