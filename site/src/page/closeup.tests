// Checks the picture against the world, cell by cell. The test runs a twin of the page's world up
// to the same tick, and works out from that where each thing should be.
import math { tau }
import shading { Vec2, direction, vec2 }
import test_tabs { BrowserTab, TestColor, css, wait }
import ../fixtures { artery, shunt }
import ../life/tally { Tally }
import ../picture/microscope { Microscope }
import ../world { World }
import ./helpers {
  canvas, color_of, confirm_start_over, is_blue, is_scarlet, numbers, open_body, pixel_of, show,
  sweep,
}

with test_tabs

// Runs the page for a while, pauses it, and returns a world with no cramps that has the same
// ledger.
fn paused_twin(tab: BrowserTab, seed: Int = 1, seconds: Int = 2) -> World {
  wait(1s * seconds)
  tab.click("Pause")
  wait(1s)
  ledger = numbers(tab, ".ledger dd")
  var twin = World(seed)
  for _ in 0..(seconds + 1) * 60 {
    twin.tick()
    Tally { carried, stored, used, loaded, .. } = Tally.of(twin.blood)
    if ledger == [carried, stored, used, loaded] { return twin }
  }

  panic("the page's ledger never comes up in the twin")
}

// This much of the body is in view at eight times the size.
fn is_in_view(place: Vec2) -> Bool { place.x.abs() < 160 and place.y.abs() < 105 }

fn is_under_trunk(twin: World, place: Vec2) -> Bool {
  twin.network.vessels.any(vessel => {
    vessel.kind != :capillary and vessel.course.nearest(place).1 < vessel.radius * 1.3
  })
}

// The place and the oxygen of each cell in view that's clear of the junctions and the trunks.
fn capillary_cells(twin: World) -> List<(Vec2, Int)> {
  var found = List<(Vec2, Int)>()
  for k in twin.network.vessels_of([:capillary]) {
    line = twin.network.vessels[k].course
    for cell in twin.blood.lanes[k].cells {
      along = F32(cell.at) / 1000
      if not (6 < along < line.length - 6) { continue }
      pieces = along / line.length * F32(line.piece_count())
      index = pieces.to_int_clamped()
      place = line.points[index].mix(line.points[index + 1], pieces - F32(index))
      if is_in_view(place) and not is_under_trunk(twin, place) { found.push((place, cell.oxygen)) }
    }
  }

  found
}

fn is_color_for(oxygen: Int, color: TestColor) -> Bool {
  match oxygen {
    4 => is_scarlet(color) and color.r > 235
    3 => color.r > color.b > color.g + 30
    else => is_blue(color)
  }
}

test "each cell in a capillary, and each spark, is drawn where it is" {
  set_time_limit(10m)
  tab = open_body()
  twin = paused_twin(tab)
  for _ in 0..3 { tab.click("Zoom in") }
  show(tab)

  sparks = twin.handovers.map(handover => {
    age = F32(twin.ticks - handover.tick) / 54
    (handover.from.mix(twin.tissue.patches[handover.patch].at, age * (2 - age)), age)
  })

  bright = sparks.filter(((place, age)) => is_in_view(place) and age < 0.7)
  expect bright.size > 5
  for (place, _) in bright { expect color_of(tab, place * 8).b > 240 }

  uncovered = capillary_cells(twin)
    .filter(((place, _)) => { sparks.all(((spark, _)) => (spark - place).length() > 3.5) })
  expect uncovered.size > 20
  for (place, oxygen) in uncovered {
    // A pixel may land on one of the cell's dots of oxygen, so this tries two.
    pixels = [place * 8, place * 8 + vec2(7.4, 0)]
    expect pixels.any(pixel => is_color_for(oxygen, color_of(tab, pixel)))
  }
}

// Goes once round the middle of the microscope's view, and counts the bright dots on the way.
fn count_dots(tab: BrowserTab, radius: F32) -> Int {
  middle = tab.bounding_box(css(".eyepiece")).width / 2.0
  is_lit = List.filled_by(24, k => {
    spot = direction(F32(k) * tau / 24) * radius
    tab.color_at(css(".eyepiece"), middle + F64(spot.x), middle + F64(spot.y)).g > 200
  })

  List.filled_by(24, k => is_lit[k] and not is_lit[(k + 1) % 24]).count(ends => ends)
}

test "the followed cell has a lit dot for each unit that its caption gives it" {
  set_time_limit(10m)
  tab = open_body(device: :phone)
  tab.click("Pause")
  wait(1s)
  show(tab)
  dots = count_dots(tab, 3.7)
  expect 0 < dots < 4
  expect tab.has_text(css("figcaption"), "in a capillary, and holds {dots} of its 4 units")
}

test "a white ring in the main picture goes along with the followed cell" {
  set_time_limit(10m)
  tab = open_body()
  var lens = Microscope(World(1))
  lens.track(paused_twin(tab), 1)
  show(tab)
  (x, y) = pixel_of(tab, lens.subject.at)
  for (right, down) in [(9.0, 0.0), (-9.0, 0.0), (0.0, 9.0), (0.0, -9.0)] {
    expect tab.color_at(canvas(), x + right, y + down).b > 235
  }
}

test "after Start over, the page's body is a fresh one, whatever tools were used before" {
  set_time_limit(10m)
  tab = open_body()
  tab.lose_gpu(missing_for: 1s)
  wait(200ms)
  for tool in ["Work", "Pinch", "Bypass", "Look"] {
    tab.click(tool)
    sweep(tab, [artery])
    sweep(tab, shunt)
  }

  confirm_start_over(tab)
  wait(1500ms)
  twin = paused_twin(tab, seed: 2)
  expect twin.ticks > 60
  var lens = Microscope(World(2))
  lens.track(twin, 1)
  expect tab.has_text(
    css("figcaption"),
    "a {lens.subject.kind.name}, and holds {lens.subject.oxygen} of",
  )
}

test "with Cramps off, the page's body is a steady one, even after Start over" {
  set_time_limit(10m)
  tab = open_body()
  tab.click("Cramps")
  tab.click("Start over")

  // The first cramp would have begun at 3 seconds.
  expect paused_twin(tab, seed: 2, seconds: 5).ticks > 4 * 60
}
