// What Pinch and Measure take. bypasses.tests has the choice among bypasses, painted.tests compares
// clicks with the shaders' own shapes, and page/clicks.tests tries them on the page.
import random { Rng }
import shading { vec2 }
import ../fixtures {
  dark, fast_branch, lower_vein, lung, lung_vein, slow_branch, whole_leaf, within,
}
import ../helpers { pinch_at, places_in, run, some_place }
import ../ui/bench { Bench }

test "Measure takes any kind of vessel but the heart, even a pinched one" {
  var body = World(1)
  body.add_bypass([vec2(-1035, 0), vec2(-905, -5)])
  pinch_at(edit body, vec2(-450, 20), within(10))
  kinds = [vec2(-450, 20), slow_branch, lower_vein, lung, lung_vein, vec2(-970, -2)].map(
    place => probe_site(body, place, whole_leaf)
      .map(site => body.network.vessels[site.vessel].kind.name)
  )

  expect kinds == ["artery", "capillary", "vein", "lung", "lung_vein", "bypass"]
  expect probe_site(body, vec2(each(F32(-1180), -1130, -1080), 0), within(110)) is none
}

test "no cell moves in a pinched capillary, and a click on bare tissue nearby lets it go" {
  var world = World(1)
  busy = world.network.vessels_of([:capillary]).first_where(k => world.flow.rates[k] > 60.0)
    else panic("some are busy")
  place = world.network.vessels[busy].course.points[3]
  before = places_in(world, busy)
  pinch_at(edit world, place, within(10))
  run(edit world, 1)
  expect world.pinches().map(site => site.vessel) == [busy]
  expect places_in(world, busy) == before

  // That's as near, but is on another capillary.
  expect pinch_site(world, place + vec2(25, 0), within(30))?.vessel == 220
  pinch_at(edit world, place + vec2(0, 20), within(30))
  run(edit world, 1)
  expect world.pinches().is_empty() and places_in(world, busy) != before
  pinch_at(edit world, dark, within(30))
  expect world.pinches().is_empty()
}

test "of two clips that are close together, a click lets go of the one that it's on" {
  var world = World(1)
  for place in [vec2(-915, 0), vec2(-885, -5)] { pinch_at(edit world, place, within(5)) }
  [first, second] = copy world.pinches() else panic("there are two")
  pinch_at(edit world, world.network.place_of(second), within(50))
  expect world.pinches() == [first]
}

test "a click on each of two capillaries that are close together leaves a clip on both" {
  var bench = Bench(1)
  for place in [slow_branch, fast_branch] { expect bench.obey(:pinch(place), whole_leaf) is none }

  expect bench.body.pinches().map(site => bench.body.network.vessels[site.vessel].kind)
    == [:capillary, :capillary]
}

// Whether nothing else is drawn over a vessel here, or even touches it. Bypasses lie over the rest.
fn is_plainly_on_top(body: World, index: Size, place: Vec2) -> Bool {
  is_bypass = body.network.vessels[index].kind == :bypass
  for k, other in body.network.vessels {
    if k == index or (is_bypass and other.kind != :bypass) { continue }
    if other.course.nearest(place).1 < other.radius + 4 { return false }
  }

  true
}

test "among many clips and bypasses, Pinch takes what's on top under the pointer" {
  set_time_limit(120s)
  (seed, tolerance) = (each(1, 2), within(each(F32(1), 50)))
  var body = World(seed), rng = random.new(seed)
  while body.network.vessels_of([:bypass]).size < 24 {
    (from, to) = (some_place(edit rng, body), some_place(edit rng, body))
    if (to - from).length() > 100 { body.add_bypass([from, to]) }
  }

  for _ in 0..150 { pinch_at(edit body, some_place(edit rng, body), within(5)) }

  shapes = body.pinches().map(site => Clip(body.network, site, 0))
  for site in body.pinches() {
    expect pinch_site(body, body.network.place_of(site), tolerance) == site
  }

  for k, vessel in body.network.vessels {
    if vessel.kind == :heart or (vessel.kind != :bypass and k % 9 != 0) { continue }
    for point in vessel.course.stations() + [vessel.course.index_at(0.5)] {
      place = vessel.course.points[point]
      if shapes.any(shape => shape.covers(place)) { continue }
      expect not is_plainly_on_top(body, k, place)
        or pinch_site(body, place, tolerance)?.vessel == k
    }
  }
}

// ## A second click with Pinch

// The clips and bypasses are all near one spot, so that they lie over and beside each other.
fn crowded_body(edit rng: Rng, spot: Vec2) -> World {
  var body = World(1)
  for _ in 0..3 {
    trail: List<Vec2> = [place_round(edit rng, spot, 60), place_round(edit rng, spot, 300)]
    for _ in 0..1 + rng.below(2) {
      body.add_bypass(trail) catch _ {}
    }
  }

  for _ in 0..12 {
    place = place_round(edit rng, spot, 80)
    if not body.pinches().any(site => pinch_site(body, place, within(5)) == site) {
      pinch_at(edit body, place, within(5))
    }
  }

  body
}

fn place_round(edit rng: Rng, spot: Vec2, spread: F32) -> Vec2 {
  spot + (vec2(F32(rng.float()), F32(rng.float())) * 2 - 1) * spread
}

test "at any zoom, among any clips and bypasses, a second click frees just the first one's clip" {
  set_time_limit(5m)
  spot = each(vec2(-1000, 0), vec2(-500, 10), vec2(0, 0), vec2(320, 130), vec2(-850, -800))
  var rng = random.new(1), added = 0, uncovered = 0
  var body = crowded_body(edit rng, spot)
  before = body.pinches()
  while added < 150 {
    // This many micrometers make a pixel.
    (place, blur) = (place_round(edit rng, spot, 80), 2.93 / F32(1 << rng.below(6)))
    tolerance = Tolerance { reach: 14 * blur, blur }
    site = pinch_site(body, place, tolerance) else continue
    if before.has(site) { continue }
    pinch_at(edit body, place, tolerance)
    expect body.pinches().size == before.size + 1
    added += 1
    if probe_site(body, place, tolerance)?.vessel != site.vessel { uncovered += 1 }
    pinch_at(edit body, place, tolerance)
    expect body.pinches() == before
  }

  expect uncovered > 0
}

test "a pinched vessel keeps just the places where it would be on top without its clip" {
  set_time_limit(5m)
  spot = each(vec2(-1000, 0), vec2(-500, 10), vec2(0, 0), vec2(320, 130), vec2(-850, -800))
  var rng = random.new(2), kept = 0, others = 0
  body = crowded_body(edit rng, spot)
  clips = body.pinches()
  for _ in 0..150 {
    place = place_round(edit rng, body.network.place_of(clips[rng.below(clips.size)]), 25)
    if clips.any(site => Clip(body.network, site, 0).covers(place)) { continue }

    // With no reach, a click only takes what it's on.
    keepers = clips.filter(site => {
      var calibers = copy body.calibers
      calibers[site.vessel].pinch = none
      pile = paint.drawn(body.network, calibers, place)
      pile.top is not none and site_in(body.network, pile, place, 0)?.vessel == site.vessel
    })

    (taken, shown) =
      (pinch_site(body, place, within(0)), probe_site(body, place, within(0))?.vessel)
    if keepers.is_empty() {
      expect taken?.vessel == shown
      others += 1
    } else {
      expect keepers.any(site => taken == site)
      if taken?.vessel != shown { kept += 1 }
    }
  }

  expect kept > 0 and others > 20
}

// ## For bypasses.tests

// The bypass that a click takes by its reach alone, as if it were on none of them.
pub fn nearest_bypass(body: Network, place: Vec2, reach: F32) -> Size? {
  bypass_in(body, Pile { paints: [], top: none }, place, reach)
}
