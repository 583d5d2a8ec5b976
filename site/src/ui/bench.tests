// Which orders count as actions, and that the probes change nothing.
import random
import shading { vec2 }
import ../fixtures { artery, dark, loose_end, whole_leaf }
import ../helpers { actions, bench_with, give, run_to }
import ../life/tissue { Stroke }

test "misses and refusals aren't actions, and nor are Look and Measure" {
  var bench = bench_with([artery])
  flesh = vec2(0, 400)
  (miss, hit) =
    (Stroke { from: dark, to: dark, radius: 99 }, Stroke { from: flesh, to: flesh, radius: 99 })
  for order in [Order.work(miss), :rest(miss), :pinch(dark), :follow(artery), :measure(flesh)] {
    give(edit bench, order)
  }

  expect bench.obey(:bypass([flesh, dark]), whole_leaf) == loose_end
  expect run_to(edit bench, 1).map(actions) == ["", ""]

  for order in [
    Order.bypass([flesh, artery]),
    :pinch(artery),
    :pinch(artery),
    :rest(hit),
    :work(hit),
  ] {
    give(edit bench, order)
  }

  expect run_to(edit bench, 2).map(actions) == List.filled(2, "work rest pinch release bypass")
}

test "whatever students do, the counts add up, and the body runs as it would with no probes" {
  set_time_limit(120s)
  (seed, has_removals) = (each(1, 2, 3), each(false, true))
  var bench = Bench(seed), twin = Bench(seed), rng = random.new(seed), readings = List<Reading>()
  places = List.filled_by(8, k => bench.body.network.junctions[k * k * 19].at)
  for _ in 0..900 {
    (from, to) = (places[rng.below(8)], places[rng.below(8)])
    match rng.below(60) {
      0 | 1 => _ = bench.obey(:measure(from), whole_leaf)
      2 => give(edit bench, :remove_probe(rng.below(12)))
      3..=5 => {
        order = if rng.below(3) == 0 { Order.bypass([from, to]) } else { :pinch(from) }
        expect bench.obey(order, whole_leaf) == twin.obey(order, whole_leaf)
      }
      6 if has_removals => {
        expect bench.obey(:remove_bypass(from), whole_leaf)
          == twin.obey(:remove_bypass(from), whole_leaf)
      }
      else => {}
    }

    seconds = rng.float() / 15.0
    readings.append(bench.run(seconds, true))
    _ = twin.run(seconds, true)
  }

  expect bench.body == twin.body
  expect bench.body.network.vessels.any(vessel => vessel.is_out) == has_removals
  expect readings.size > 30 and readings == readings.sorted_by(taken => (taken.second, taken.probe))
  for k, taken in readings {
    expect taken.flow.abs() <= taken.fork_flow and taken.cells_in <= taken.fork_cells
    earlier = readings[..k].last_where(other => other.probe == taken.probe) else continue
    expect taken.second == earlier.second + 1
    expect taken.cells_in - taken.cells_out == taken.cells_inside - earlier.cells_inside
  }
}
