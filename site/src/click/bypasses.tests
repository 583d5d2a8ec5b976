// Which bypass a click takes, with any tool.
import random
import shading { Vec2, vec2 }
import ../body/bypass { along }
import ../body/network { Network }
import ../fixtures {
  artery, dark, detour, detour_middle, is_near, lower, upper, upper_middle, whole_leaf, within,
}
import ../helpers { give, pinch_at, run_to }
import ../measure/probes { Probes }
import ../ui/bench { Bench }
import ../ui/tools { Order }
import ../world { World }
import ./click { nearest_bypass }

// A body with a bypass along each of these lines, and the index of the first.
fn with_bypasses(trails: [List<Vec2>]) -> (Network, Size) {
  var body = Network(1)
  first = body.vessels.size
  for trail in trails { body.add(along(body, [], trail)) }
  (body, first)
}

test "a click finds only a bypass, and just as far away as Pinch would" {
  (body, first) = with_bypasses([detour])
  reach = each(F32(1), whole_leaf.reach)
  for place in [artery, vec2(-700, -423), dark] {
    expect nearest_bypass(body, place, reach) is none
  }

  places = List.filled_by(400, k => vec2(1250 + F32(k) * 0.3, -600))
  found = places.map(place => nearest_bypass(body, place, reach))
  expect found == places.map(place => body.site_near(place, reach)?.vessel)
  expect found.has(first) and found.has(none)
}

test "of two in reach, a click finds the nearer, whichever was drawn last" {
  (body, first) = with_bypasses([upper, lower])
  expect nearest_bypass(body, vec2(-880, -30), whole_leaf.reach) == first
  expect nearest_bypass(body, vec2(-880, 20), whole_leaf.reach) == first + 1
}

test "where two cross, a click on the line of one finds it, even beside a point of the other" {
  var close_calls = 0
  for y in [F32(-300), -400, -500] {
    (body, first) = with_bypasses([upper, [vec2(-1100, y), vec2(-600, y)]])
    (line, other) = (body.vessels[first].course, body.vessels[first + 1].course)
    for k in 0..2000 {
      place = line.place_at(0.3 + F32(k) / 5000)
      if other.distance_to(place) < 0.1 { continue }
      if other.nearest(place).1 < line.nearest(place).1 { close_calls += 1 }
      expect nearest_bypass(body, place, whole_leaf.reach) == first
    }
  }

  expect close_calls > 0
}

test "of two along one line, a click finds the last drawn, however the hand went" {
  again = each(upper, upper.reversed(), [vec2(-903, -4), vec2(-846, -843)])
  (body, first) = with_bypasses([upper, again])
  for k in 0..100 {
    expect nearest_bypass(body, vec2(-874 + F32(k % 7), -100 - F32(k) * 6), whole_leaf.reach)
      == first + 1
  }
}

test "a bypass that lies along the main artery can be pinched" {
  var world = World(1)
  world.add_bypass([vec2(-1035, 0), vec2(-905, -5)])
  pinch_at(edit world, vec2(-970, -2), within(5))
  expect world.pinches().map(site => world.network.vessels[site.vessel].kind) == [:bypass]
}

test "of two bypasses along one line, the second goes first, and each takes only its own clip" {
  var world = World(1)
  first = world.network.vessels.size
  world.add_bypass(upper)
  pinch_at(edit world, upper_middle, whole_leaf)
  world.add_bypass(upper)
  click.remove_bypass(edit world, upper_middle, whole_leaf)
  expect world.network.vessels_of([:bypass]) == [first]
  expect world.pinches().map(site => site.vessel) == [first] and world.has_student_work()

  click.remove_bypass(edit world, upper_middle, whole_leaf)
  expect world.network.vessels_of([:bypass]).is_empty() and world.pinches().is_empty()
  expect not world.has_student_work()
  expect click.remove_bypass(edit world, upper_middle, whole_leaf) fails bypass.Refusal.none_there
}

test "of two bypasses along one line, Pinch and Measure take the second" {
  var bench = Bench(1)
  first = bench.body.network.vessels.size
  for order in [
    Order.bypass(upper),
    :measure(upper_middle),
    :bypass(upper),
    :measure(vec2(-861, -632)),
    :pinch(upper_middle),
  ] {
    give(edit bench, order)
  }

  expect bench.probes.on.map(one => (one.number, one.site.vessel)) == [(1, first), (2, first + 1)]
  readings = run_to(edit bench, 10)
  expect readings.count(taken => taken.probe == 2 and taken.flow == 0) == 10
  expect is_near(readings[0].flow, 79.5) and is_near(readings[2].flow, 47.6)

  give(edit bench, :pinch(upper_middle))
  expect run_to(edit bench, 11).map(taken => taken.flow > 10) == [true, true]
}

test "where bypasses cross or lie along each other, every tool takes the one that a removal does" {
  set_time_limit(120s)
  (seed, tolerance) = (each(1, 2), within(each(F32(1.3), whole_leaf.reach)))
  var body = World(seed), rng = random.new(seed), shared = 0

  // They go out over the dark, so that a near miss there can only be meant for one of them.
  for _ in 0..12 {
    trail: List<Vec2> = [
      vec2(1030, -150),
      vec2(1500, -600 + F32(rng.below(3)) * 30),
      vec2(900, -700),
    ]
    body.add_bypass(if rng.below(2) == 0 { trail } else { trail.reversed() })
  }

  bypasses = body.network.vessels_of([:bypass])
  for _ in 0..150 {
    line = body.network.vessels[bypasses[rng.below(12)]].course
    place = line.place_at(0.4 + F32(rng.float()) * 0.2) + vec2(F32(rng.float()) * 50 - 25, 0)
    var removed = copy body, probes = Probes()
    click.remove_bypass(edit removed, place, tolerance) catch _ {}
    probes.toggle(body, place, tolerance) catch _ {}
    gone = removed.network.taken_out.first()
    expect click.pinch_site(body, place, tolerance)?.vessel == gone
      and probes.on.first()?.site.vessel == gone
    if bypasses.count(k => body.network.vessels[k].clearance(place).1 < 0) > 1 { shared += 1 }
  }

  expect shared > 30
}

test "neither Pinch nor Bypass can find a bypass that's out" {
  var world = World(1)
  world.add_bypass(detour)
  pinch_at(edit world, detour_middle, whole_leaf)
  expect click.pinch_site(world, detour_middle, whole_leaf) is not none
  click.remove_bypass(edit world, detour_middle, whole_leaf)
  expect click.pinch_site(world, detour_middle, whole_leaf) is none
  expect world.add_bypass([detour_middle, vec2(0, 0)]) fails bypass.Refusal.loose_end
}
