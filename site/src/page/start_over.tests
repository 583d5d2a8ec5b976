// Start over asks before it clears a student's work, and only then.
import shading { Vec2, vec2 }
import test_tabs { BrowserTab, becomes_true, css, role, wait }
import ../fixtures { artery, shunt }
import ./helpers {
  canvas, click_on, colors_near, confirm_start_over, does_start_over_ask, is_lime, numbers,
  open_body, show, sweep, use_tool,
}

with test_tabs

const question = "Start over? This clears your pinches, bypasses, brushwork and readings."

// Pauses the page, and waits for the panel to catch up.
fn pause(tab: BrowserTab) {
  tab.click("Pause")
  wait(400ms)
}

// Only a body that hasn't run has used no oxygen.
fn is_fresh(tab: BrowserTab) -> Bool {
  wait(400ms)
  numbers(tab, ".ledger dd")[2] == 0
}

// Where to use a tool, for it to leave something that could be lost.
fn trail_for(tool: Str) -> List<Vec2> {
  if tool is "Pinch" | "Measure" { [artery] } else { shunt }
}

test "Escape and Keep going change nothing, and a yes brings a fresh body with no clip" {
  set_time_limit(10m)
  tab = open_body()
  pause(tab)
  use_tool(tab, "Pinch", [artery])
  wait(400ms)
  before = tab.screen()
  for is_escape in [true, false] {
    tab.click("Start over")
    expect tab.is_visible(question)
    expect tab.texts(css("dialog button")) == ["Keep going", "Start over"]
    if is_escape { tab.press("escape") } else { tab.click("Keep going") }
    expect not is_fresh(tab) and tab.screen() == before and tab.is_visible("Play")
  }

  show(tab)
  expect colors_near(tab, artery, 12).any(is_lime)
  confirm_start_over(tab)
  expect is_fresh(tab)
  show(tab)
  expect not colors_near(tab, artery, 12).any(is_lime)
  tab.click("Start over")
  expect not tab.is_visible(question)
}

type Timing = later | before_next_frame | while_gpu_is_away

test "Start over asks after any one piece of work, even one that's yet to be carried out" {
  set_time_limit(10m)
  (tool, timing) = (each("Work", "Pinch", "Bypass", "Measure"), each(Timing.all))
  tab = open_body()
  pause(tab)
  if timing == :while_gpu_is_away {
    tab.lose_gpu()
    wait(200ms)
  }

  tab.click(tool)
  sweep(tab, trail_for(tool))
  if timing != :before_next_frame { wait(200ms) }
  tab.click("Start over")
  expect not is_fresh(tab) and tab.is_visible(question)
}

test "Start over doesn't ask in the middle of a cramp" {
  set_time_limit(10m)
  tab = open_body()
  wait(8s)
  pause(tab)
  expect not is_fresh(tab)
  tab.click("Start over")
  expect not tab.is_visible(question) and is_fresh(tab)
}

test "Start over doesn't ask once a pinch, a stroke and a probe with no reading are undone" {
  set_time_limit(10m)
  tab = open_body()
  pause(tab)
  for tool in ["Pinch", "Work", "Pinch", "Rest", "Look", "Measure", "Measure"] {
    use_tool(tab, tool, trail_for(tool))
  }

  expect not is_fresh(tab)
  tab.click("Start over")
  expect not tab.is_visible(question) and is_fresh(tab)
}

test "the keys can answer either way, and Enter alone keeps the work" {
  set_time_limit(10m)
  tab = open_body()
  pause(tab)
  tab.press_in(canvas(), "enter")
  tab.press_in("Start over", "enter")
  expect tab.is_focused("Keep going")
  tab.press("enter")
  expect not is_fresh(tab) and not tab.is_visible(question) and tab.is_focused("Start over")

  for key in ["enter", "tab", "enter"] { tab.press(key) }
  expect is_fresh(tab) and not tab.is_visible(question)
}

test "a reading alone makes Start over ask, and a yes clears probes and readings, all by the keys" {
  set_time_limit(10m)
  tab = open_body()
  tab.press("tab")
  for key in ["m", "enter"] { tab.press(key) }
  wait(2s)
  tab.press("enter")
  wait(100ms)
  expect tab.count(css(".probe")) == 0

  tab.press_in("Start over", "enter")
  expect tab.is_visible(question)
  tab.press_in("Keep going", "enter")
  tab.press_in("Download readings", "enter")
  [_, row] = tab.downloads()[0].text().lines() else panic("there's one reading")
  expect row.starts_with("2,1,artery,")

  tab.press_in(canvas(), "enter")
  wait(100ms)
  expect tab.texts(css(".tag")) == ["2", "2"]
  tab.press_in("Start over", "enter")
  for key in ["tab", "enter"] { tab.press(key) }
  wait(200ms)
  expect tab.count(css(".tag")) == 0 and tab.is_disabled("Download readings")

  tab.press_in(canvas(), "enter")
  wait(100ms)
  expect tab.texts(css(".tag")) == ["1", "1"]
  tab.press_in("Remove probe 1", "enter")
  wait(100ms)
  expect tab.count(css(".probe")) == 0 and tab.is_focused(css(".probes"))
}

test "on a phone the question fits, and a double tap on Start over isn't taken for a yes" {
  set_time_limit(10m)
  tab = open_body(device: :phone)
  pause(tab)
  use_tool(tab, "Work", shunt)
  for (width, height) in [(390, 900), (390, 800), (390, 664), (360, 740), (320, 568), (667, 375)] {
    tab.resize(width, height)
    tab.focus("Start over")
    opener = tab.bounding_box("Start over")
    tab.tap("Start over")
    box = tab.bounding_box(css("dialog"))
    expect 0.0 <= box.x and box.x + box.width <= F64(width)
    expect 0.0 <= box.y and box.y + box.height <= F64(height)
    expect not tab.overflows_horizontally(css("dialog"))

    yes = tab.bounding_box(css("dialog button", text: "Start over"))
    expect yes.x >= opener.x + opener.width
      or opener.x >= yes.x + yes.width
      or yes.y >= opener.y + opener.height
      or opener.y >= yes.y + yes.height
    tab.tap("Keep going")
  }
}

// ## Nothing covers the question

const yes_button = "dialog .confirm-buttons .danger"

// The question is in the window with both of its answers, and none of the page's popups is over it.
fn expect_in_sight(tab: BrowserTab, width: Int, height: Int) {
  box = tab.bounding_box(css("dialog"))
  expect 0.0 <= box.x and box.x + box.width <= F64(width)
  expect 0.0 <= box.y and box.y + box.height <= F64(height)
  for popup in [css(".toast"), css("[popover]")] {
    if tab.is_visible(popup) {
      expect not tab.bounding_boxes(popup).any(other => other.overlaps(box))
    }
  }
}

// The pointer only gets to a point that nothing else is at.
fn expect_in_reach(tab: BrowserTab) {
  for part in [css("dialog h2", text: question), "Keep going", css(yes_button)] {
    size = tab.bounding_box(part)
    for x in [6.0, size.width - 6.0] {
      for y in [6.0, size.height - 6.0] { tab.point_at(part, x, y) }
    }
  }
}

test "on a phone, no message lies over the question, and either answer works at once" {
  set_time_limit(10m)
  ((width, height), is_yes) = (each((390, 700), (320, 568), (667, 375)), each(false, true))
  tab = open_body(device: :phone)
  tab.resize(width, height)
  pause(tab)
  use_tool(tab, "Pinch", [artery], pointer: :finger)

  // On the narrowest, the zoom buttons lie over the lower corner.
  corner = vec2(1400, if width == 320 { -900 } else { 900 })
  for tool in ["Measure", "Bypass"] { use_tool(tab, tool, [corner], pointer: :finger) }
  expect tab.texts(css(".toast")).size == 2

  tab.tap("Start over")
  expect_in_sight(tab, width, height)
  expect_in_reach(tab)
  tab.tap(if is_yes { css(yes_button) } else { "Keep going" })
  expect not tab.is_visible(question) and is_fresh(tab) == is_yes
  expect tab.texts(css(".toast")).size == 2
  expect does_start_over_ask(tab) != is_yes
}

// Whatever the page can put in the browser's top layer, where the question is.
type Popup = messages | late_messages | tooltip | late_tooltip | guide

test "whatever pops up before or after it opens, the question stays in sight in any window" {
  set_time_limit(10m)
  (popup, tab) = (each(Popup.all), open_body())
  pause(tab)
  use_tool(tab, "Pinch", [artery])
  for (width, height) in [(390, 700), (320, 454), (667, 375), (800, 360), (1366, 768)] {
    tab.resize(width, height)
    tab.click("Measure")
    match popup {
      :messages | :late_messages => {
        // A click waits while the GPU is away, so it's only refused once the question is open.
        if popup == :late_messages { tab.lose_gpu(missing_for: 1s) }
        wait(100ms)
        click_on(tab, List.filled(3, vec2(-1400, -900)))
      }
      :tooltip | :late_tooltip => {
        tab.hover(css(".toolbar label"))
        if popup == :tooltip { wait(1s) }
      }
      :guide => {}
    }

    expect tab.is_visible(css(".toast")) == (popup == :messages)
    expect tab.is_visible(role(:tooltip)) == (popup == :tooltip)
    tab.press_in("Start over", "enter")
    if popup == :guide { tab.press("?") }
    for _ in 0..3 {
      wait(if popup == :late_messages { 1s } else { 400ms })
      expect_in_sight(tab, width, height)
    }

    expect_in_reach(tab)

    // Messages show as usual once it's answered, and go by themselves.
    tab.press("escape")
    expect tab.is_visible(css(".toast")) == (popup is :messages | :late_messages)
    tab.hover(css(".hint"))
    expect becomes_true(6s, () => not tab.is_visible(css(".toast")))
  }
}

test "a double tap on Start over leaves the question open, with or without a message" {
  set_time_limit(10m)
  (has_message, tab) = (each(false, true), open_body(device: :phone))
  pause(tab)
  use_tool(tab, "Pinch", [artery])
  for (width, height) in [(390, 700), (320, 568), (667, 375)] {
    tab.resize(width, height)
    wait(100ms)
    if has_message {
      use_tool(tab, "Measure", [vec2(-1400, -900)], pointer: :finger)
    }

    tab.double_click("Start over")
    expect not is_fresh(tab) and tab.is_visible(question)
    tab.tap("Keep going")
    wait(6s)
  }
}
