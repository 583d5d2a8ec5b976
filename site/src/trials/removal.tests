// Taking a bypass out. click/bypasses.tests has which one a click takes.
import shading { Vec2, vec2 }
import ../click/click
import ../fixtures {
  artery, dark, is_near, lower, lower_middle, no_bypass, no_room, no_vessel, slow_branch, upper,
  upper_middle, whole_leaf, within,
}
import ../helpers { actions, bench_with, give, pinch_at, places_in, run, run_to, still_to_come }
import ../life/tissue { Stroke }
import ../measure/reading { Picoliters }
import ../ui/bench { Bench }
import ../ui/tools { Order }
import ../world { World }

fn bypass_count(bench: Bench) -> Int { bench.body.network.vessels_of([:bypass]).size }

test "a slip of the hand that's undone before Play leaves the flow as it would have been" {
  set_time_limit(120s)
  (orders, flow, named) = each(
    (0, Picoliters(530.8), ""),
    (1, Picoliters(605.9), "bypass"),
    (2, Picoliters(530.8), "bypass removal"),
  )

  var bench = bench_with([artery])
  _ = run_to(edit bench, 20)
  for order in [Order.bypass(upper), :remove_bypass(upper_middle)][..orders] {
    give(edit bench, order)
  }

  [taken] = run_to(edit bench, 21) else panic("there's one reading")
  expect is_near(taken.flow, flow) and actions(taken) == named
}

test "after bypasses that were taken out at once, a hungry body runs as one that never had them" {
  set_time_limit(120s)
  var world = World(1)
  world.work(Stroke { from: vec2(0, -400), to: vec2(300, -400), radius: 200 })
  run(edit world, 8)
  var twin = copy world

  // One way round or the other, this would carry a call from the hungry tissue to the fed.
  ends: List<Vec2> = [vec2(100, 400), vec2(100, -400)]
  for trail in [ends, ends.reversed()] {
    world.add_bypass(trail)
    click.remove_bypass(edit world, vec2(100, 0), whole_leaf)
  }

  run(edit world, 5)
  run(edit twin, 5)
  count = twin.network.vessels.size
  expect world.flow.rates == twin.flow.rates + [0.0, 0.0]
  expect world.calibers[..count] == twin.calibers and world.blood.stores == twin.blood.stores
  expect world.blood.lanes[..count] == twin.blood.lanes
  expect world.network.junctions == twin.network.junctions
  expect world.network.solver.pressures(List.filled(count + 2, 1.0))
    == twin.network.solver.pressures(List.filled(count, 1.0))
}

test "one of two bypasses goes with its probe, and the other keeps its own" {
  var bench = Bench(1)
  for order in [
    Order.bypass(upper),
    :bypass(lower),
    :measure(upper_middle),
    :measure(lower_middle),
  ] {
    give(edit bench, order)
  }

  give(edit bench, :remove_bypass(vec2(-880, -30)))
  [kept] = copy bench.probes.on else panic("there's one probe")
  expect kept.number == 2 and bench.body.network.vessels_of([:bypass]) == [kept.site.vessel]
  expect (bench.body.network.place_of(kept.site) - lower_middle).length() < 10
  [first, second] = run_to(edit bench, 2) else panic("there are two readings")
  expect is_near(first.flow, 79.1) and is_near(second.flow, 45.9)

  expect bench.obey(:measure(upper_middle), whole_leaf) == no_vessel
  give(edit bench, :measure(artery))
  expect bench.probes.on.map(one => one.number) == [2, 3]
}

test "a clip that goes with its bypass isn't a release" {
  var bench = Bench(1)
  for order in [Order.bypass(upper), :pinch(upper_middle), :bypass(upper)] {
    give(edit bench, order)
  }

  for left in [1, 0] {
    give(edit bench, :remove_bypass(upper_middle))
    expect bypass_count(bench) == left and bench.body.pinches().size == left
  }

  give(edit bench, :measure(artery))
  expect run_to(edit bench, 1).map(actions) == ["pinch bypass removal"]
}

test "a click with no bypass in reach changes nothing, and isn't an action" {
  var bench = bench_with([artery])
  give(edit bench, :bypass(upper))
  before = copy bench.body
  for place in [artery, vec2(-700, -423), dark] {
    expect bench.obey(:remove_bypass(place), whole_leaf) == no_bypass
  }

  expect bench.body == before and run_to(edit bench, 1).map(actions) == ["bypass"]
}

test "taking out one of 24 bypasses makes room for just one more" {
  var bench = Bench(1)
  for _ in 0..24 { give(edit bench, :bypass(upper)) }
  expect bench.obey(:bypass(lower), whole_leaf) == no_room
  give(edit bench, :remove_bypass(upper_middle))
  give(edit bench, :bypass(lower))
  expect bench.obey(:bypass(lower), whole_leaf) == no_room and bypass_count(bench) == 24
}

// ## The cells that it held

// A body whose one bypass has run for ten seconds, and the middle of that.
fn with_full_bypass(trail: [Vec2]) -> (World, Vec2) {
  var world = World(1)
  world.add_bypass(trail)
  run(edit world, 10)
  middle = copy world.network.vessels[world.network.vessels.size - 1].course.place_at(0.5)
  (world, middle)
}

test "a bypass that's out takes in nothing, and gives back all of its cells, oxygen and all" {
  set_time_limit(120s)
  in_lace: List<Vec2> = [slow_branch, vec2(420, 330)]
  (trail, seconds) = each((upper, 1), (upper.reversed(), 1), (in_lace, 12))
  var (world, middle) = with_full_bypass(trail)
  (graft, before) = (world.network.vessels.size - 1, copy world.blood)
  click.remove_bypass(edit world, middle, whole_leaf)
  expect world.blood == before

  run(edit world, seconds)
  (was, now) = (before.lanes[graft], world.blood.lanes[graft])
  expect was.cells.size > 20 and now.cells.is_empty()
  expect now.counts.entered() == was.counts.entered()
  expect now.counts.oxygen_left - was.counts.oxygen_left == was.cells.sum(cell => cell.oxygen)
  expect world.flow.rates[graft] == 0.0
}

test "the cells of a bypass that's out wait while both its ends are still, and leave by either" {
  set_time_limit(120s)
  var (world, middle) = with_full_bypass(each(upper, upper.reversed()))
  graft = world.network.vessels.size - 1
  for place in [middle, artery] { pinch_at(edit world, place, within(10)) }
  before = places_in(world, graft)
  click.remove_bypass(edit world, middle, whole_leaf)
  run(edit world, 2)
  expect before.size > 100 and places_in(world, graft) == before

  // Blood now goes round the artery's end of it, which stays still, and gets to the vein's.
  pinch_at(edit world, vec2(-883, -6), within(10))
  world.add_bypass([vec2(-1035, 0), vec2(-900, 150), vec2(-700, 0)])
  run(edit world, 5)
  expect places_in(world, graft).is_empty()
}

test "the cells that are still to come back are all that a bypass held, and then only fewer" {
  set_time_limit(120s)
  var bench = Bench(1)
  give(edit bench, :bypass([vec2(203, -847), vec2(-513, 637)]))
  _ = run_to(edit bench, 60)
  expect still_to_come(bench.body) == 0
  give(edit bench, :remove_bypass(vec2(-162, -110)))
  var left = still_to_come(bench.body)
  expect left == 467
  while left > 0 {
    _ = bench.run(4.0 / 60.0, false)
    expect still_to_come(bench.body) <= replace(edit left, still_to_come(bench.body))
    expect bench.body.ticks < (60 + 90) * 60
  }
}

test "a clip keeps the cells that are still to come back for as long as it's on" {
  set_time_limit(120s)
  var bench = Bench(1)
  give(edit bench, :bypass(upper))
  _ = run_to(edit bench, 20)
  for order in [Order.pinch(artery), :remove_bypass(upper_middle)] { give(edit bench, order) }
  held = still_to_come(bench.body)
  _ = run_to(edit bench, 80)
  expect 280 < held < 300 and still_to_come(bench.body) == held
  give(edit bench, :pinch(artery))
  _ = run_to(edit bench, 85)
  expect still_to_come(bench.body) == 0
}
