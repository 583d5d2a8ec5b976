// What probes read in the experiments that the guide suggests.
import shading { Vec2, vec2 }
import ../fixtures { artery, fast_branch, is_near, lower_vein, slow_branch, upper_vein }
import ../helpers { actions, bench_with, give, run_to }
import ../life/tally { Tally }
import ../measure/figures { Figure, shares }
import ../measure/reading { Picoliters, Reading }
import ../ui/bench
import ../world { World }

fn cells(taken: Reading) -> (Int, Int, Int) {
  (taken.cells_in, taken.cells_out, taken.cells_inside)
}

// The readings of a probe at this place, through a clip on the main artery from 20 seconds to 50.
fn tourniquet(place: Vec2, until: Int) -> List<Reading> {
  var bench = bench_with([place])
  var readings = run_to(edit bench, 20)
  for seconds in [50, until] {
    give(edit bench, :pinch(artery))
    readings.append(run_to(edit bench, seconds))
  }

  expect readings.map(taken => taken.second) == List.filled_by(until, k => k + 1)
  readings
}

test "blood stops under a tourniquet, and rushes back after it" {
  set_time_limit(120s)
  readings = tourniquet(artery, 95)
  for (second, flow) in [(20, Picoliters(526.0)), (51, 1142.8), (65, 698.0), (95, 544.3)] {
    expect is_near(readings[second - 1].flow, flow)
  }

  expect cells(readings[19]) == (1044, 1040, 199) and cells(readings[50]) == (2343, 2401, 141)
  expect (readings[19].crowding, readings[19].width, readings[49].width) == (50, 102, 107)
  expect Figure.oxygen.latest(readings[..50]) == "—"
  expect shares(readings[..50]) == "Took — of the blood and — of the cells at its fork."
  for taken in readings[20..50] {
    expect taken.flow == 0 and cells(taken) == (0, 0, 199)
    expect taken.fork_flow == 0 and taken.fork_cells == 0
  }

  expect readings
      .filter(taken => actions(taken) != "")
      .map(taken => "{taken.second} {actions(taken)}")
    == ["21 pinch", "51 release"]
}

test "cells that pass in a blink are counted" {
  set_time_limit(120s)
  readings = tourniquet(vec2(-883, -6), 51)
  expect readings[49].cells_inside == 26
  expect cells(readings[50]) == (2389, 2390, 25) and readings[50].fork_cells == 2401
}

test "at a fork, the faster branch takes more than its share of the cells" {
  set_time_limit(120s)
  var bench = bench_with([slow_branch, fast_branch])
  readings = run_to(edit bench, 22)
  for (probe, blood, cells_share, count) in [(1, 30, 11, 5), (2, 70, 89, 41)] {
    history = readings.filter(taken => taken.probe == probe)
    expect shares(history)
      == "Took {blood}% of the blood and {cells_share}% of the cells at its fork."
    expect history[12..].sum(taken => taken.cells_in) == count
    expect history[12..].sum(taken => taken.fork_cells) == 46
  }
}

test "the oxygen that the artery brings and the veins don't take away is what's used" {
  set_time_limit(120s)
  var bench = bench_with([artery, upper_vein, lower_vein]), unmeasured = World(1)
  _ = run_to(edit bench, 20)
  before = Tally.of(bench.body.blood).used
  readings = run_to(edit bench, 50)
  used = Tally.of(bench.body.blood).used - before
  given = readings.sum(taken => if taken.probe == 1 { taken.oxygen_out } else { -taken.oxygen_out })
  expect (used - 64_300).abs() < 100 and (given - used).abs() * 100 <= 3 * used
  for three in readings.chunks(3) { expect is_near(three[1].flow + three[2].flow, three[0].flow) }

  for _ in 0..50 * 60 { unmeasured.tick() }
  expect bench.body == unmeasured
}
