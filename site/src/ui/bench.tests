// The ticket's cases, on the first body, with the orders that the page's tools would give.
import random
import shading { Vec2, vec2 }
import ../fixtures {
  artery, dark, fast_branch, is_near, loose_end, lower, lower_middle, lower_vein, no_bypass,
  no_room, no_vessel, slow_branch, upper, upper_middle, upper_vein, whole_leaf,
}
import ../helpers { give, run_to }
import ../life/tally { Tally }
import ../life/tissue { Stroke }
import ../measure/figures { Figure, shares }
import ../measure/reading { Picoliters }

fn bench_with(places: [Vec2]) -> Bench {
  var bench = Bench(1)
  for place in places { give(edit bench, :measure(place)) }
  bench
}

fn cells(taken: Reading) -> (Int, Int, Int) {
  (taken.cells_in, taken.cells_out, taken.cells_inside)
}

fn actions(taken: Reading) -> Text { taken.actions.map(deed => deed.name).join(" ") }

// The readings of a probe at this place, through a clip on the main artery from 20 seconds to 50.
fn tourniquet(place: Vec2, until: Int) -> List<Reading> {
  var bench = bench_with([place])
  var readings = run_to(edit bench, 20)
  for seconds in [50, until] {
    give(edit bench, :pinch(artery))
    readings.append(run_to(edit bench, seconds))
  }

  expect readings.map(taken => taken.second) == List.filled_by(until, k => k + 1)
  readings
}

test "blood stops under a tourniquet, and rushes back after it" {
  set_time_limit(120s)
  readings = tourniquet(artery, 95)
  for (second, flow) in [(20, Picoliters(526.0)), (51, 1142.8), (65, 698.0), (95, 544.3)] {
    expect is_near(readings[second - 1].flow, flow)
  }

  expect cells(readings[19]) == (1044, 1040, 199) and cells(readings[50]) == (2343, 2401, 141)
  expect (readings[19].crowding, readings[19].width, readings[49].width) == (50, 102, 107)
  expect Figure.oxygen.latest(readings[..50]) == "—"
  expect shares(readings[..50]) == "Took — of the blood and — of the cells at its fork."
  for taken in readings[20..50] {
    expect taken.flow == 0 and cells(taken) == (0, 0, 199)
    expect taken.fork_flow == 0 and taken.fork_cells == 0
  }

  expect readings
      .filter(taken => actions(taken) != "")
      .map(taken => "{taken.second} {actions(taken)}")
    == ["21 pinch", "51 release"]
}

test "cells that pass in a blink are counted" {
  set_time_limit(120s)
  readings = tourniquet(vec2(-883, -6), 51)
  expect readings[49].cells_inside == 26
  expect cells(readings[50]) == (2389, 2390, 25) and readings[50].fork_cells == 2401
}

test "at a fork, the faster branch takes more than its share of the cells" {
  set_time_limit(120s)
  var bench = bench_with([slow_branch, fast_branch])
  readings = run_to(edit bench, 22)
  for (probe, blood, cells_share, count) in [(1, 30, 11, 5), (2, 70, 89, 41)] {
    history = readings.filter(taken => taken.probe == probe)
    expect shares(history)
      == "Took {blood}% of the blood and {cells_share}% of the cells at its fork."
    expect history[12..].sum(taken => taken.cells_in) == count
    expect history[12..].sum(taken => taken.fork_cells) == 46
  }
}

test "the oxygen that the artery brings and the veins don't take away is what's used" {
  set_time_limit(120s)
  var bench = bench_with([artery, upper_vein, lower_vein]), unmeasured = World(1)
  _ = run_to(edit bench, 20)
  before = Tally.of(bench.body.blood).used
  readings = run_to(edit bench, 50)
  used = Tally.of(bench.body.blood).used - before
  given = readings.sum(taken => if taken.probe == 1 { taken.oxygen_out } else { -taken.oxygen_out })
  expect (used - 64_300).abs() < 100 and (given - used).abs() * 100 <= 3 * used
  for three in readings.chunks(3) { expect is_near(three[1].flow + three[2].flow, three[0].flow) }

  for _ in 0..50 * 60 { unmeasured.tick() }
  expect bench.body == unmeasured
}

test "misses and refusals aren't actions, and nor are Look and Measure" {
  var bench = bench_with([artery])
  flesh = vec2(0, 400)
  (miss, hit) =
    (Stroke { from: dark, to: dark, radius: 99 }, Stroke { from: flesh, to: flesh, radius: 99 })
  for order in [Order.work(miss), :rest(miss), :pinch(dark), :follow(artery), :measure(flesh)] {
    give(edit bench, order)
  }

  expect bench.obey(:bypass([flesh, dark]), whole_leaf) == loose_end
  expect run_to(edit bench, 1).map(actions) == ["", ""]

  for order in [
    Order.bypass([flesh, artery]),
    :pinch(artery),
    :pinch(artery),
    :rest(hit),
    :work(hit),
  ] {
    give(edit bench, order)
  }

  expect run_to(edit bench, 2).map(actions) == List.filled(2, "work rest pinch release bypass")
}

test "whatever students do, the counts add up, and the body runs as it would with no probes" {
  set_time_limit(120s)
  (seed, has_removals) = (each(1, 2, 3), each(false, true))
  var bench = Bench(seed), twin = Bench(seed), rng = random.new(seed), readings = List<Reading>()
  places = List.filled_by(8, k => bench.body.network.junctions[k * k * 19].at)
  for _ in 0..900 {
    (from, to) = (places[rng.below(8)], places[rng.below(8)])
    match rng.below(60) {
      0 | 1 => _ = bench.obey(:measure(from), whole_leaf)
      2 => give(edit bench, :remove_probe(rng.below(12)))
      3..=5 => {
        order = if rng.below(3) == 0 { Order.bypass([from, to]) } else { :pinch(from) }
        expect bench.obey(order, whole_leaf) == twin.obey(order, whole_leaf)
      }
      6 if has_removals => {
        expect bench.obey(:remove_bypass(from), whole_leaf)
          == twin.obey(:remove_bypass(from), whole_leaf)
      }
      else => {}
    }

    seconds = rng.float() / 15.0
    readings.append(bench.run(seconds, true))
    _ = twin.run(seconds, true)
  }

  expect bench.body == twin.body
  expect bench.body.network.vessels.any(vessel => vessel.kind == :removed) == has_removals
  expect readings.size > 30 and readings == readings.sorted_by(taken => (taken.second, taken.probe))
  for k, taken in readings {
    expect taken.flow.abs() <= taken.fork_flow and taken.cells_in <= taken.fork_cells
    earlier = readings[..k].last_where(other => other.probe == taken.probe) else continue
    expect taken.second == earlier.second + 1
    expect taken.cells_in - taken.cells_out == taken.cells_inside - earlier.cells_inside
  }
}

// ## Taking a bypass out

fn Bench.bypass_count(self) -> Int { @body.network.vessels_of([:bypass]).size }

test "a slip of the hand that's undone before Play leaves the flow as it would have been" {
  set_time_limit(120s)
  (orders, flow, named) = each(
    (0, Picoliters(530.8), ""),
    (1, Picoliters(605.9), "bypass"),
    (2, Picoliters(530.8), "bypass removal"),
  )

  var bench = bench_with([artery])
  _ = run_to(edit bench, 20)
  for order in [Order.bypass(upper), :remove_bypass(upper_middle)][..orders] {
    give(edit bench, order)
  }

  [taken] = run_to(edit bench, 21) else panic("there's one reading")
  expect is_near(taken.flow, flow) and actions(taken) == named
}

test "one of two bypasses goes with its probe, and the other keeps its own" {
  var bench = Bench(1)
  for order in [
    Order.bypass(upper),
    :bypass(lower),
    :measure(upper_middle),
    :measure(lower_middle),
  ] {
    give(edit bench, order)
  }

  give(edit bench, :remove_bypass(vec2(-880, -30)))
  [kept] = copy bench.probes.on else panic("there's one probe")
  expect kept.number == 2 and bench.body.network.vessels_of([:bypass]) == [kept.site.vessel]
  expect (bench.body.network.place_of(kept.site) - lower_middle).length() < 10
  [first, second] = run_to(edit bench, 2) else panic("there are two readings")
  expect is_near(first.flow, 79.1) and is_near(second.flow, 45.9)

  expect bench.obey(:measure(upper_middle), whole_leaf) == no_vessel
  give(edit bench, :measure(artery))
  expect bench.probes.on.map(one => one.number) == [2, 3]
}

test "a clip that goes with its bypass isn't a release" {
  var bench = Bench(1)
  for order in [Order.bypass(upper), :pinch(upper_middle), :bypass(upper)] {
    give(edit bench, order)
  }

  for left in [1, 0] {
    give(edit bench, :remove_bypass(upper_middle))
    expect bench.bypass_count() == left and bench.body.pinches().size == left
  }

  give(edit bench, :measure(artery))
  expect run_to(edit bench, 1).map(actions) == ["pinch bypass removal"]
}

test "a click with no bypass in reach changes nothing, and isn't an action" {
  var bench = bench_with([artery])
  give(edit bench, :bypass(upper))
  before = copy bench.body
  for place in [artery, vec2(-700, -423), dark] {
    expect bench.obey(:remove_bypass(place), whole_leaf) == no_bypass
  }

  expect bench.body == before and run_to(edit bench, 1).map(actions) == ["bypass"]
}

test "taking out one of 24 bypasses makes room for just one more" {
  var bench = Bench(1)
  for _ in 0..24 { give(edit bench, :bypass(upper)) }
  expect bench.obey(:bypass(lower), whole_leaf) == no_room
  give(edit bench, :remove_bypass(upper_middle))
  give(edit bench, :bypass(lower))
  expect bench.obey(:bypass(lower), whole_leaf) == no_room and bench.bypass_count() == 24
}

test "the cells that are still to come back are all that a bypass held, and then only fewer" {
  set_time_limit(120s)
  var bench = Bench(1)
  give(edit bench, :bypass([vec2(203, -847), vec2(-513, 637)]))
  _ = run_to(edit bench, 60)
  expect bench.body.cells_to_come_back() == 0
  give(edit bench, :remove_bypass(vec2(-162, -110)))
  var left = bench.body.cells_to_come_back()
  expect left == 467
  while left > 0 {
    _ = bench.run(4.0 / 60.0, false)
    expect bench.body.cells_to_come_back() <= replace(edit left, bench.body.cells_to_come_back())
    expect bench.body.ticks < (60 + 90) * 60
  }
}

test "a clip keeps the cells that are still to come back for as long as it's on" {
  set_time_limit(120s)
  var bench = Bench(1)
  give(edit bench, :bypass(upper))
  _ = run_to(edit bench, 20)
  for order in [Order.pinch(artery), :remove_bypass(upper_middle)] { give(edit bench, order) }
  held = bench.body.cells_to_come_back()
  _ = run_to(edit bench, 80)
  expect 280 < held < 300 and bench.body.cells_to_come_back() == held
  give(edit bench, :pinch(artery))
  _ = run_to(edit bench, 85)
  expect bench.body.cells_to_come_back() == 0
}

// ## Bypasses round the heart

const round_heart: List<Vec2> = [vec2(-1030, 0), vec2(-1225, 0)]

test "cells keep going round, however many bypasses short the heart" {
  set_time_limit(120s)
  bowed: List<Vec2> = [round_heart[0], vec2(-1100, -100), round_heart[1]]
  (count, trail) = each((5, round_heart), (24, round_heart), (8, bowed))
  var bench = bench_with([artery])
  for _ in 0..count { give(edit bench, :bypass(trail)) }
  cells_out = run_to(edit bench, 60).map(taken => taken.cells_out)
  expect cells_out.size == 60 and not cells_out.has(0)

  // That's what the artery carries with four of them.
  expect (cells_out[30..].sum() / 30 - 1080).abs() < 50
}

test "cells keep going round with two bypasses round the heart and a clip on the artery" {
  set_time_limit(120s)
  var bench = bench_with([artery])
  for order in [Order.bypass(round_heart), :bypass(round_heart), :pinch(vec2(-800, 0))] {
    give(edit bench, order)
  }

  cells_out = run_to(edit bench, 60)[30..].map(taken => taken.cells_out)
  expect cells_out.size == 30 and not cells_out.has(0)
  expect cells_out.sum() >= 45 * 30
}
