// Red cells never jam for good where the blood runs on. These tests look for a vessel whose blood
// goes on running past a cell that waits at its end.
import random { Rng }
import shading { Vec2, vec2 }
import ../body/anatomy { Kind }
import ../body/course { Course }
import ../body/network { Network, Vessel, capillary_radius }
import ../fixtures { artery, in_heart, whole_leaf }
import ../helpers { bench_with, give, pinch_at, run_to }
import ../life/flow { Flow }
import ../life/filling
import ../life/traffic
import ../rules/circulation { Circulation }
import ../rules/lane { Lane }
import ../ui/tools { Order }
import ../world { World, tick_seconds }

// For each vessel, the cells that have ever left it, and the ticks for which one has now waited.
type Waits { left: Map<Size, Int> = Map(), ticks: Map<Size, Int> = Map() }

// Takes in a tick, and returns the longest wait in any of these vessels, in seconds. A wait only
// counts while the blood is brisk enough to carry off several cells a second.
fn Waits.watch(edit self, body: Network, current: Flow, lanes: [Lane], vessels: [Size]) -> F64 {
  var longest = 0
  for k in vessels {
    (file, end) = (lanes[k], current.exit(k).end)
    is_waiting = file.nearest(end) is some(cell) and file.depth(cell, end) < 0
    is_brisk = current.rates[k].abs() / body.vessels[k].abreast() > 30.0
    is_stuck = is_waiting and is_brisk and @left.get(k) == file.counts.left
    @ticks[k] = if is_stuck { @ticks[k] + 1 } else { 0 }
    @left[k] = file.counts.left
    longest = max(longest, @ticks[k])
  }

  F64(longest) * tick_seconds
}

fn some_vessel(edit rng: Rng, inlet: Size, outlet: Size) -> Vessel {
  kinds: List<(Kind, F32)> = [(:capillary, 1), (:bypass, 2.2), (:artery, 3)]
  (kind, width) = kinds[rng.below(3)]
  line = Course.through([vec2(0, 0), vec2(F32(35 + rng.below(200)), 0)])
  Vessel { kind, course: line, inlet, outlet, radius: capillary_radius * width }
}

// A heart, a way from it through each junction and back, and up to eight vessels that join any two.
fn some_network(edit rng: Rng) -> Network {
  count = 2 + rng.below(4)
  pump = Course.through([vec2(0, 0), vec2(175, 0)])
  var vessels: List<Vessel> = [
    Vessel { kind: :heart, course: pump, inlet: 1, outlet: 0, radius: capillary_radius * 10 },
  ]
  for k in 1..count { vessels.push(some_vessel(edit rng, (k + 1) % count, k)) }
  for _ in 0..rng.below(9) {
    inlet = rng.below(count)
    vessels.push(some_vessel(edit rng, inlet, (inlet + 1 + rng.below(count - 1)) % count))
  }

  Network.of(vessels, count)
}

// Lanes whose cells take up this share of them, or with 100, that haven't room for one more.
fn lanes_filled_to(percent: Int, body: Network) -> List<Lane> {
  var lanes = body.vessels.map(filling.empty_lane), id = 0
  for edit file in lanes {
    for at in reverse 0..file.length by file.spacing * 100 / percent {
      file.enter(:inlet, id, 0, at)
      id += 1
    }
  }

  lanes
}

test "in any small network, however packed and whatever is shut, no cell waits for good" {
  set_time_limit(5m)
  (seed, percent) = (each(0..30), each(50, 90, 100))
  var rng = random.new(seed), waits = Waits {}
  body = some_network(edit rng)
  steady = Flow(body, body.vessels.map(_ => if rng.below(8) == 0 { 0.0 } else { 0.1 }))
  all = List.filled_by(body.vessels.size, k => Size(k))
  var blood = Circulation(lanes_filled_to(percent, body), 0)
  for tick in 0..40 * 60 {
    traffic.drive(edit blood, body, steady, tick_seconds, tick)
    expect waits.watch(body, steady, blood.lanes, all) < 15.0
  }

  // No vessel is unjammed by stuffing another. Its cells can wait a tick's travel past its end.
  for k, file in blood.lanes {
    stride = steady.rates[k].abs() / body.vessels[k].abreast() * tick_seconds * 1000.0
    expect F64((file.cells.size - 1) * file.spacing) <= F64(file.length) + stride
  }
}

fn junction_within(edit rng: Rng, body: World, distance: F32) -> Vec2 {
  near = body.network.junctions.filter(junction => (junction.at - in_heart).length() < distance)
  near[rng.below(near.size)].at
}

test "whatever bypasses and clips there are near the heart, the large vessels' cells keep moving" {
  set_time_limit(5m)
  seed = each(1..=8)
  var body = World(seed), rng = random.new(seed), waits = Waits {}
  while body.network.vessels_of([:bypass]).size < 12 {
    (from, to) = (junction_within(edit rng, body, 320), junction_within(edit rng, body, 100))
    for _ in 0..1 + rng.below(12) {
      _ = body.add_bypass([from, to]) catch _ { break }
    }
  }

  if seed % 2 == 0 {
    pinch_at(edit body, vec2(F32(-1000 + rng.below(300)), 0), whole_leaf)
  }

  large = body.network.vessels_of([:heart, :artery, :vein, :lung, :lung_vein, :bypass])
  for _ in 0..25 * 60 {
    body.tick()
    expect waits.watch(body.network, body.flow, body.blood.lanes, large) < 3.0
  }
}

// ## Bypasses round the heart

const round_heart: List<Vec2> = [vec2(-1030, 0), vec2(-1225, 0)]

test "cells keep going round, however many bypasses short the heart" {
  set_time_limit(120s)
  bowed: List<Vec2> = [round_heart[0], vec2(-1100, -100), round_heart[1]]
  (count, trail) = each((5, round_heart), (24, round_heart), (8, bowed))
  var bench = bench_with([artery])
  for _ in 0..count { give(edit bench, :bypass(trail)) }
  cells_out = run_to(edit bench, 60).map(taken => taken.cells_out)
  expect cells_out.size == 60 and not cells_out.has(0)

  // That's what the artery carries with four of them.
  expect (cells_out[30..].sum() / 30 - 1080).abs() < 50
}

test "cells keep going round with two bypasses round the heart and a clip on the artery" {
  set_time_limit(120s)
  var bench = bench_with([artery])
  for order in [Order.bypass(round_heart), :bypass(round_heart), :pinch(vec2(-800, 0))] {
    give(edit bench, order)
  }

  cells_out = run_to(edit bench, 60)[30..].map(taken => taken.cells_out)
  expect cells_out.size == 30 and not cells_out.has(0)
  expect cells_out.sum() >= 45 * 30
}
