// A click takes what the shaders paint under it.
import random { Rng }
import shading { Vec2, vec2 }
import ../body/anatomy { Kind }
import ../body/network { Vessel }
import ../fixtures { artery, shunt, upper, whole_leaf, within }
import ../helpers { pinch_at }
import ../measure/probes { Probes }
import ../picture/marks { is_on }
import ../picture/vessels { strokes, tenths }
import ../shape/clip { Clip }
import ../world { World }
import ./click { Tolerance }

// A body whose vessels have widened, with two clips and two bypasses that are far apart.
fn widened_body() -> World {
  var body = World(1)
  body.add_bypass(shunt)
  body.add_bypass([vec2(0, -300), vec2(0, 300)])
  for place in [artery, vec2(0, 150)] { pinch_at(edit body, place, within(20)) }
  for _ in 0..25 * 60 { body.tick() }
  body
}

// A place that's in a vessel or just outside it, and is often near where it meets another.
fn place_near(edit rng: Rng, vessel: Vessel) -> Vec2 {
  aside = vec2(F32(rng.float()), F32(rng.float())) * 2 - 1
  vessel.course.place_at(F32(rng.float())) + aside * (vessel.radius * 1.5 + 4)
}

test "at any zoom, Pinch and Measure take the vessel that's painted under a click" {
  set_time_limit(5m)
  (body, tolerance) = (widened_body(), within(each(F32(1.3), whole_leaf.reach)))
  all = strokes(body)
  var rng = random.new(1), hidden = 0, freed = copy body
  for site in body.pinches() { pinch_at(edit freed, body.network.place_of(site), tolerance) }
  expect freed.pinches().is_empty()
  for kind in [Kind.artery, :vein, :capillary, :lung, :lung_vein, :heart, :bypass] {
    members = body.network.vessels_of([kind])
    for _ in 0..250 {
      place = place_near(edit rng, body.network.vessels[members[rng.below(members.size)]])
      painted = all.filter(stroke => stroke.paints(place))
      top = painted.last() else continue
      var probes = Probes()
      probes.toggle(body, place, tolerance) catch _ {}

      // Only the heart refuses a probe.
      taken = probes.on.first()?.site.vessel else network.heart

      // A vessel doesn't hide one that's as wide, nor one that it opens into by its round end, even
      // where a clip has squeezed that one.
      line = body.network.vessels[top.vessel].course
      is_at_end = [0, line.piece_count()].has(line.nearest(place).0)
      expect painted.any(stroke => stroke.vessel == taken and stroke.coat == top.coat)
        or (is_at_end and body.calibers[taken].pinch is not none)
      expect taken == top.vessel or tenths(body, taken) == tenths(body, top.vessel) or is_at_end
      if painted.any(stroke => stroke.coat < top.coat and stroke.vessel != top.vessel) {
        hidden += 1
      }

      if body.pinches().any(site => Clip(body.network, site, 0).covers(place)) { continue }

      // For Pinch, a pinched vessel keeps the places that it has once it's freed.
      keeper = body.pinches()
        .first_where(site => click.probe_site(freed, place, tolerance)?.vessel == site.vessel)
      expect (click.pinch_site(body, place, tolerance)?.vessel else network.heart)
        == (keeper?.vessel else taken)
    }
  }

  expect hidden > 300
}

test "at any zoom, a click on a bypass's paint takes it out" {
  set_time_limit(5m)
  body = widened_body()
  var rng = random.new(1)
  for stroke in strokes(body).filter(stroke => stroke.coat == 4) {
    for _ in 0..60 {
      place = place_near(edit rng, body.network.vessels[stroke.vessel])
      if not stroke.paints(place) { continue }
      var clicked = copy body
      expect click.remove_bypass(edit clicked, place, within(1.3)) succeeds
      expect clicked.network.vessels[stroke.vessel].is_out
    }
  }
}

test "at any zoom, Pinch frees the clip that's drawn on top, whatever it's on" {
  set_time_limit(120s)
  var body = World(1), rng = random.new(1), hits = 0, overlaps = 0
  body.add_bypass(upper)
  for kind in [Kind.artery, :vein, :capillary, :lung, :lung_vein, :bypass] {
    some_vessels = body.network.vessels_of([kind])
    for _ in 0..5 {
      place = copy body.network.vessels[some_vessels[rng.below(some_vessels.size)]].course.points[2]
      for aside in [vec2(0, 0), vec2(25, 20)] { pinch_at(edit body, place + aside, within(10)) }
    }
  }

  // This many micrometers make a pixel of the page, and a phone has three of its own to each.
  pixel = 2.93 / each(F32(1), 4, 8, 32)
  (clips, blur) = (body.pinches(), pixel / each(F32(1), 3))
  drawn = clips.map(site => marks.clip(body.network, site, blur))
  for mark in drawn.flat_map(parts => parts) {
    spread = mark.radius + mark.half_width + 2 * blur
    for _ in 0..20 {
      offset = vec2(F32(rng.float()), F32(rng.float())) * 2 - 1
      place = mark.from.mix(mark.to, F32(rng.float())) + offset * spread
      top = drawn.find_last_where(parts => is_on(parts, place, blur)) else continue
      expect click.pinch_site(body, place, Tolerance { reach: 14 * pixel, blur }) == clips[top]
      hits += 1
      if drawn[..top].any(parts => is_on(parts, place, blur)) { overlaps += 1 }
    }
  }

  expect hits > 800 and overlaps > 0
}
