// Helpers for the tests that open the page, which work in the body's own micrometers.
import csv
import shading { Vec2, direction }
import test_tabs { BrowserTab, TestColor, css, open_blank_tab, wait }
import ../body/anatomy { extent }
import ../measure/reading { Picoliters }

pub fn canvas() -> Text { css("#body") }

// ## Opening the page

pub type Device = small_laptop | laptop | phone

// These controls are clicked before the first frame. The tests' GPU is slow, so it only draws when
// `show` asks it to.
pub fn open_body(device: Device = :small_laptop, controls: [Str] = []) -> BrowserTab {
  tab = open_blank_tab()
  tab.add_gpu()
  match device {
    :small_laptop => tab.resize(1100, 700)
    :laptop => tab.resize(1366, 768)
    :phone => {
      tab.add_touch_screen()
      tab.resize(390, 900, pixel_ratio: 3.0)
    }
  }

  tab.set_frame_rate(15)
  tab.set_gpu_drawing(false)
  tab.visit("/")
  for control in controls { tab.click(control) }
  wait(200ms)
  tab
}

// Opens the first body, paused at 0 seconds with Cramps off, and with Measure in hand.
pub fn open_at_zero() -> BrowserTab {
  open_body(device: :laptop, controls: ["Pause", "Cramps", "Measure"])
}

// ## Using the controls and the tools

pub fn play_for(tab: BrowserTab, time: Duration) {
  tab.click("Play")
  wait(time)
  tab.click("Pause")
}

// Clicks Start over, and says yes to its question.
pub fn confirm_start_over(tab: BrowserTab) {
  tab.click("Start over")
  tab.click(css("dialog button", text: "Start over"))
}

// If there's nothing to ask about, this does start over.
pub fn does_start_over_ask(tab: BrowserTab) -> Bool {
  wait(100ms)
  tab.click("Start over")
  asks = tab.is_visible("Keep going")
  if asks { tab.click("Keep going") }
  asks
}

// This many presses of Zoom in go all the way.
pub const closest = 5

pub fn zoom_in(tab: BrowserTab, presses: Int) {
  for _ in 0..presses { tab.click("Zoom in") }
  wait(100ms)
  expect tab.is_disabled("Zoom in") == (presses == closest)
}

pub type Pixel = (F64, F64)

// The pixel at which a place is drawn, while the whole body is in view.
pub fn pixel_of(tab: BrowserTab, place: Vec2) -> Pixel {
  box = tab.bounding_box(canvas())
  scale = min(box.width / F64(extent.x), box.height / F64(extent.y))
  (box.width / 2.0 + F64(place.x) * scale, box.height / 2.0 + F64(place.y) * scale)
}

pub type Pointer = mouse | finger

// Presses at the first pixel and lets go at the last. A mouse then moves off the picture.
fn press_along(tab: BrowserTab, pixels: [Pixel], pointer: Pointer) {
  (first_x, first_y) = pixels[0]
  match pointer {
    :mouse => {
      tab.point_at(canvas(), first_x, first_y)
      tab.pointer_down()
      for (x, y) in pixels[1..] { tab.point_at(canvas(), x, y) }
      tab.pointer_up()
      tab.hover(css(".hint"))
    }
    :finger => {
      tab.finger_down(canvas(), first_x, first_y)
      for (x, y) in pixels[1..] { tab.finger_move(canvas(), x, y) }
      tab.finger_up()
    }
  }
}

// Drags the tool in hand along a trail, or clicks if that has one place. Unlike the helpers below,
// it doesn't wait for the frame that will carry that out.
pub fn sweep(tab: BrowserTab, trail: [Vec2], pointer: Pointer = :mouse) {
  press_along(tab, trail.map(place => pixel_of(tab, place)), pointer)
}

// Picks a tool, and uses it once.
pub fn use_tool(tab: BrowserTab, tool: Str, trail: [Vec2], pointer: Pointer = :mouse) {
  if pointer == :finger { tab.tap(tool) } else { tab.click(tool) }
  sweep(tab, trail, pointer: pointer)
  wait(100ms)
}

// Clicks a pixel with the tool in hand, for when the picture is zoomed in.
pub fn click_pixel(tab: BrowserTab, x: F64, y: F64, pointer: Pointer = :mouse) {
  press_along(tab, [(x, y)], pointer)
  wait(100ms)
}

// Clicks each place with the tool in hand, all within one frame.
pub fn click_on(tab: BrowserTab, places: [Vec2]) {
  for place in places { sweep(tab, [place]) }
  wait(100ms)
}

// ## Looking at the picture

pub fn show(tab: BrowserTab) {
  tab.set_gpu_drawing(true)
  wait(140ms)
  tab.set_gpu_drawing(false)
}

pub fn color_of(tab: BrowserTab, place: Vec2) -> TestColor {
  (x, y) = pixel_of(tab, place)
  tab.color_at(canvas(), x, y)
}

// Twenty colors from a disc round a place.
pub fn colors_near(tab: BrowserTab, place: Vec2, radius: F32) -> List<TestColor> {
  List.filled_by(
    20,
    k => color_of(tab, place + direction(F32(k) * 2.4) * (radius * (F32(k) / 20).sqrt())),
  )
}

// Colors from all over the middle of the microscope's view.
pub fn colors_in_eyepiece(tab: BrowserTab) -> List<TestColor> {
  size = tab.bounding_box(css(".eyepiece")).width
  List.filled_by(60, k => {
    spot = direction(F32(k) * 2.4) * (0.4 * (F32(k) / 60).sqrt()) + 0.5
    tab.color_at(css(".eyepiece"), F64(spot.x) * size, F64(spot.y) * size)
  })
}

pub fn is_lime(c: TestColor) -> Bool { c.g > 200 and c.r < 170 and c.b < 100 }
pub fn is_ashen(c: TestColor) -> Bool { c.b > c.r and c.r > 110 and (c.g - c.r).abs() < 20 }
pub fn is_dark(c: TestColor) -> Bool { c.r + c.g + c.b < 130 }
pub fn is_scarlet(c: TestColor) -> Bool { c.r > 140 and c.g < 90 and c.r > c.b + 70 }
pub fn is_blue(c: TestColor) -> Bool { c.b > c.r and c.b > c.g + 50 }
pub fn is_pink(c: TestColor) -> Bool { c.r > 220 and c.g > 140 and c.r > c.g + 25 and c.b > 140 }
pub fn is_airy(c: TestColor) -> Bool { c.b > 200 and c.b > c.g > c.r }
pub fn is_muscle(c: TestColor) -> Bool { c.r > 180 and 70 < c.g < 110 and c.b < 120 }
pub fn is_orange(c: TestColor) -> Bool { c.r > 200 and c.g > 100 and c.g > c.b + 25 }
pub fn is_teal(c: TestColor) -> Bool { c.g > c.r + 40 and c.g > c.b > c.r }

// ## Reading the panel and the file

fn whole_number(text: Str) -> Int { text.to_int() else panic("not a whole number") }

// The numbers that these elements show.
pub fn numbers(tab: BrowserTab, selector: Str) -> List<Int> {
  tab.texts(css(selector)).map(text => whole_number(text.replace(",", "")))
}

// One row of the downloaded file.
pub data Row {
  second: Int,
  probe: Int,
  vessel: Text,
  flow: Picoliters,
  cells_in: Int,
  cells_out: Int,
  cells_inside: Int,
  oxygen_out: Int,
  crowding: Int,
  width: Int,
  fork_flow: Picoliters,
  fork_cells: Int,
  actions: Text,
}

// A flow has to be written just as it prints, with three decimals.
fn picoliters(text: Str) -> Picoliters {
  flow = Picoliters.read(text) else panic("not a flow")
  expect "{flow}" == text
  flow
}

fn Row.of(header: [Text], cells: [Text]) -> Row {
  named = Map.of(List.filled_by(header.size, k => (header[k], cells[k])), pair => pair)
  Row {
    second: whole_number(named["second"]),
    probe: whole_number(named["probe"]),
    vessel: named["vessel"],
    flow: picoliters(named["flow"]),
    cells_in: whole_number(named["cells_in"]),
    cells_out: whole_number(named["cells_out"]),
    cells_inside: whole_number(named["cells_inside"]),
    oxygen_out: whole_number(named["oxygen_out"]),
    crowding: whole_number(named["crowding"]),
    width: whole_number(named["width"]),
    fork_flow: picoliters(named["fork_flow"]),
    fork_cells: whole_number(named["fork_cells"]),
    actions: named["actions"],
  }
}

pub fn download(tab: BrowserTab) -> List<Row> {
  tab.click("Download readings")
  file = tab.downloads().last() else panic("there's no file")
  expect file.name == "readings.csv"
  expect file.text().lines()[0]
    == "second,probe,vessel,flow,cells_in,cells_out,cells_inside,oxygen_out,crowding,width,fork_flow,fork_cells,actions"
  rows = csv.rows(file.text(), ',')
  rows[1..].map(cells => Row.of(rows[0], cells))
}
