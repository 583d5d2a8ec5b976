// The proofs are about each move. These tests watch a whole world from outside while it's abused,
// in case the moves add up to something that no claim rules out.
import random { Rng }
import shading { Vec2, vec2 }
import ./body/anatomy { Kind }
import ./body/network { Site }
import ./fixtures { detour, whole_leaf }
import ./life/tally { Tally }
import ./life/tissue { Stroke }
import ./measure/probes { Probes }
import ./shape/clip { Clip }
import ./shape/touch
import ./world { World }

fn some_place(edit rng: Rng, body: World) -> Vec2 {
  body.network.junctions[rng.below(body.network.junctions.size)].at
}

fn meddle(edit rng: Rng, edit body: World) {
  (from, to) = (some_place(edit rng, body), some_place(edit rng, body))
  match rng.below(6) {
    0 => body.work(Stroke { from, to, radius: 200 })
    1 => body.rest(Stroke { from, to, radius: 200 })
    2 if from == to => expect body.add_bypass([from, to]) fails _
    2 => body.add_bypass([from, to]) catch :too_many {}
    else => body.toggle_pinch(from, 30)
  }
}

fn files(body: World) -> List<List<Int>> {
  body.blood.lanes.map(file => file.cells.map(cell => Int(cell.id)))
}

fn is_in_same_order(before: [Int], after: [Int]) -> Bool {
  before == after or before.filter(id => after.has(id)) == after.filter(id => before.has(id))
}

// Whether a file has only lost cells from its end, and gained others at its start.
fn is_first_in_first_out(before: [Int], after: [Int]) -> Bool {
  newcomers = after.count(id => not before.has(id))
  after[newcomers..] == before[..after.size - newcomers]
}

fn went_with_blood(before: [Int], after: [Int], rate: F64) -> Bool {
  if before == after { return true }
  if rate > 0.0 { return is_first_in_first_out(before, after) }
  rate < 0.0 and is_first_in_first_out(before.reversed(), after.reversed())
}

// Whether as much blood leaves each junction as arrives, the heart's two included.
fn is_balanced(body: World) -> Bool {
  var gains = List.filled(body.network.junctions.size, 0.0)
  for k, vessel in body.network.vessels {
    gains[vessel.inlet] -= body.flow.rates[k]
    gains[vessel.outlet] += body.flow.rates[k]
  }

  gains.all(gain => gain.abs() < 1e-5)
}

fn expect_all_there(body: World) {
  expect files(body).flat_map(ids => ids).sorted() == List.filled_by(24_000, id => id)
  figures = Tally.of(body.blood)
  expect figures.loaded == figures.carried + figures.stored + figures.used
  expect body.flow.rates.all(rate => rate.is_finite())
}

test "whatever students do, each cell is there just once, and none passes another" {
  set_time_limit(5m)
  seed = each(1, 2, 3)
  var body = World(seed), rng = random.new(seed), before = files(body)
  capillaries = body.network.vessels_of([:capillary])
  for tick in 0..600 {
    if tick % 4 == 0 { meddle(edit rng, edit body) }
    body.tick()
    after = files(body)
    expect capillaries.all(k => is_in_same_order(before[k], after[k]))
    expect capillaries.all(k => went_with_blood(before[k], after[k], body.flow.rates[k]))
    expect body.pinches().all(site => after[site.vessel] == before[site.vessel])
    expect is_balanced(body)
    before = after
  }

  expect_all_there(body)
}

// Whether nothing else is drawn over a vessel here, or even touches it. Bypasses lie over the rest.
fn is_plainly_on_top(body: World, index: Size, place: Vec2) -> Bool {
  is_bypass = body.network.vessels[index].kind == :bypass
  for k, other in body.network.vessels {
    if k == index or (is_bypass and other.kind != :bypass) { continue }
    if other.course.nearest(place).1 < other.radius + 4 { return false }
  }

  true
}

test "among many clips and bypasses, Pinch takes what's on top under the pointer" {
  set_time_limit(120s)
  (seed, reach) = (each(1, 2), each(F32(1), 50))
  var body = World(seed), rng = random.new(seed)
  while body.network.vessels_of([:bypass]).size < 24 {
    (from, to) = (some_place(edit rng, body), some_place(edit rng, body))
    if (to - from).length() > 100 { body.add_bypass([from, to]) }
  }

  for _ in 0..150 { body.toggle_pinch(some_place(edit rng, body), 5) }

  shapes = body.pinches().map(site => Clip(body.network, site, 0))
  for site in body.pinches() {
    expect body.pinch_site(body.network.place_of(site), reach) == site
  }

  for k, vessel in body.network.vessels {
    if vessel.kind == :heart or (vessel.kind != :bypass and k % 9 != 0) { continue }
    for point in vessel.course.stations() + [vessel.course.index_at(0.5)] {
      place = vessel.course.points[point]
      if shapes.any(shape => shape.covers(place)) { continue }
      expect not is_plainly_on_top(body, k, place) or body.pinch_site(place, reach)?.vessel == k
    }
  }
}

test "an end of a bypass is sewn on the side of a clip where it was drawn, in any vessel" {
  set_time_limit(120s)
  kind = each(Kind.artery, :capillary, :vein, :lung, :lung_vein, :bypass)
  var unpinched = World(1), rng = random.new(1)
  unpinched.add_bypass(detour)
  vessels = unpinched.network.vessels
  long = unpinched.network.vessels_of([kind]).filter(k => vessels[k].course.piece_count() > 9)
  var tried = 0
  while tried < 8 {
    k = long[rng.below(long.size)]
    points = vessels[k].course.points
    clip = 3 + rng.below(points.size - 6)
    var body = copy unpinched
    body.toggle_pinch(points[clip], 1)

    // Where vessels crowd together, a place may be taken for a neighbor's.
    (before, after) = (points[clip - 1], points[clip + 1])
    if [before, after].any(end => body.network.site_near(end, 1)?.vessel != k) { continue }
    if body.pinches() != [Site { vessel: k, point: clip }] { continue }

    aside = points[clip] + vessels[k].course.heading(clip).perpendicular() * 60
    body.add_bypass([before, aside, after])
    body.add_bypass([after, aside, before])
    expect body.network.vessels[vessels.size..].map(graft => (graft.inlet, graft.outlet))
      == [(vessels[k].inlet, vessels[k].outlet), (vessels[k].outlet, vessels[k].inlet)]
    tried += 1
  }
}

test "the rules survive the heart being shorted by every bypass there is" {
  set_time_limit(5m)
  var body = World(1)
  ends: List<Vec2> = [anatomy.heart_outlet, anatomy.heart_inlet]
  trail = each(ends, ends.reversed())
  for _ in 0..24 { body.add_bypass(trail) }
  for _ in 0..600 { body.tick() }
  expect is_balanced(body)
  expect_all_there(body)
}

test "as bypasses come and go, no cell is lost or enters one that's out, and the rest stay put" {
  set_time_limit(5m)
  seed = each(1, 2, 3)
  var body = World(seed), rng = random.new(seed), given_back = 0
  own = copy body.network.vessels
  for tick in 0..900 {
    if tick % 8 == 0 { meddle(edit rng, edit body) }
    bypasses = body.network.vessels_of([:bypass])
    if tick % 60 == 59 and not bypasses.is_empty() {
      place = copy body.network.vessels[bypasses[rng.below(bypasses.size)]].course.place_at(0.5)
      if rng.below(2) == 0 { body.toggle_pinch(place, 1) }
      earlier = copy body
      body.remove_bypass(place, whole_leaf)
      [gone] =
        bypasses.filter(k => body.network.vessels[k].kind != :bypass) else panic("just one goes")
      expect body.blood == earlier.blood
      expect body.pinches() == earlier.pinches().filter(site => site.vessel != gone)
      expect every k, vessel in earlier.network.vessels {
        k == gone or body.network.vessels[k] == vessel
      }
    }

    before = files(body)
    body.tick()
    after = files(body)
    expect body.pinches().all(site => after[site.vessel] == before[site.vessel])
    for k in body.network.vessels_of([:removed]) {
      expect after[k].all(id => before[k].has(id))
      expect went_with_blood(before[k], after[k], body.flow.rates[k])
      given_back += before[k].size - after[k].size
    }

    drawn =
      body.network.vessels_of([:capillary, :lung, :artery, :vein, :lung_vein, :heart, :bypass])
    expect body.cells_to_come_back() == 24_000 - drawn.sum(k => after[k].size)

    // It takes no blood from either junction, so each still balances without it.
    for junction in body.network.junctions {
      var gain = 0.0
      for mouth in junction.mouths { gain += body.flow.into(mouth) }
      expect gain.abs() < 1e-5
    }
  }

  expect given_back > 50 and body.network.vessels[..own.size] == own
  expect_all_there(body)
}

test "where bypasses cross or lie along each other, every tool takes the one that a removal does" {
  set_time_limit(120s)
  (seed, reach) = (each(1, 2), each(F32(1.3), whole_leaf))
  var body = World(seed), rng = random.new(seed), shared = 0

  // They go out over the dark, so that a near miss there can only be meant for one of them.
  for _ in 0..12 {
    trail: List<Vec2> = [
      vec2(1030, -150),
      vec2(1500, -600 + F32(rng.below(3)) * 30),
      vec2(900, -700),
    ]
    body.add_bypass(if rng.below(2) == 0 { trail } else { trail.reversed() })
  }

  bypasses = body.network.vessels_of([:bypass])
  for _ in 0..150 {
    line = body.network.vessels[bypasses[rng.below(12)]].course
    place = line.place_at(0.4 + F32(rng.float()) * 0.2) + vec2(F32(rng.float()) * 50 - 25, 0)
    var removed = copy body, probes = Probes()
    removed.remove_bypass(place, reach) catch _ {}
    probes.toggle(body, place, reach) catch _ {}
    gone = removed.network.vessels_of([:removed]).first()
    expect body.pinch_site(place, reach)?.vessel == gone and probes.on.first()?.site.vessel == gone
    if bypasses.count(k => body.network.vessels[k].clearance(place).1 < 0) > 1 { shared += 1 }
  }

  expect shared > 30
}

// The clips and bypasses are all near one spot, so that they lie over and beside each other.
fn crowded_body(edit rng: Rng, spot: Vec2) -> World {
  var body = World(1)
  for _ in 0..3 {
    trail: List<Vec2> = [place_round(edit rng, spot, 60), place_round(edit rng, spot, 300)]
    for _ in 0..1 + rng.below(2) {
      body.add_bypass(trail) catch _ {}
    }
  }

  for _ in 0..12 {
    place = place_round(edit rng, spot, 80)
    if not body.pinches().any(site => body.pinch_site(place, 5) == site) {
      body.toggle_pinch(place, 5)
    }
  }

  body
}

fn place_round(edit rng: Rng, spot: Vec2, spread: F32) -> Vec2 {
  spot + (vec2(F32(rng.float()), F32(rng.float())) * 2 - 1) * spread
}

test "at any zoom, among any clips and bypasses, a second click frees just the first one's clip" {
  set_time_limit(5m)
  spot = each(vec2(-1000, 0), vec2(-500, 10), vec2(0, 0), vec2(320, 130), vec2(-850, -800))
  var rng = random.new(1), added = 0, uncovered = 0
  var body = crowded_body(edit rng, spot)
  before = body.pinches()
  while added < 150 {
    // This many micrometers make a pixel.
    (place, blur) = (place_round(edit rng, spot, 80), 2.93 / F32(1 << rng.below(6)))
    site = body.pinch_site(place, 14 * blur, blur: blur) else continue
    if before.has(site) { continue }
    body.toggle_pinch(place, 14 * blur, blur: blur)
    expect body.pinches().size == before.size + 1
    added += 1
    if body.site_at(place, 14 * blur)?.vessel != site.vessel { uncovered += 1 }
    body.toggle_pinch(place, 14 * blur, blur: blur)
    expect body.pinches() == before
  }

  expect uncovered > 0
}

test "a pinched vessel keeps just the places where it would be on top without its clip" {
  set_time_limit(5m)
  spot = each(vec2(-1000, 0), vec2(-500, 10), vec2(0, 0), vec2(320, 130), vec2(-850, -800))
  var rng = random.new(2), kept = 0, others = 0
  body = crowded_body(edit rng, spot)
  clips = body.pinches()
  for _ in 0..150 {
    place = place_round(edit rng, body.network.place_of(clips[rng.below(clips.size)]), 25)
    if clips.any(site => Clip(body.network, site, 0).covers(place)) { continue }

    // With no reach, a click only takes what it's on.
    keepers = clips.filter(site => {
      var calibers = copy body.calibers
      calibers[site.vessel].pinch = none
      touch.top_cover(body.network, calibers, place) is not none
        and touch.site_at(body.network, calibers, place, 0)?.vessel == site.vessel
    })

    (taken, shown) = (body.pinch_site(place, 0), body.site_at(place, 0)?.vessel)
    if keepers.is_empty() {
      expect taken?.vessel == shown
      others += 1
    } else {
      expect keepers.any(site => taken == site)
      if taken?.vessel != shown { kept += 1 }
    }
  }

  expect kept > 0 and others > 20
}
