import random { Rng }
import shading { vec2 }
import ../body/course { Course }
import ../fixtures { artery, shunt, whole_leaf }
import ../measure/probes { Probes }
import ../shape/clip { Clip }
import ../world { World }

// Whether a vessel that hears a loud call is drawn with a golden edge.
fn is_golden(kind: Kind) -> Bool {
  course = Course.through([vec2(0, 0), vec2(60, 0)])
  vessel = Vessel { kind, course, inlet: 0, outlet: 1, radius: capillary_radius }
  Look.of(vessel, Caliber { call: 1.0 }, Lane(60_000, 4200)).call > 0
}

// A vessel that only passes a call on has no golden edge.
test is_golden {
  :artery    => true
  :capillary => true
  :vein      => false
  :bypass    => false
}

// One vessel's walls or its blood, as the shaders paint them. Those in a `coat` go on in one draw.
data Stroke { vessel: Size, coat: Int, has_wall: Bool, pieces: List<Piece> }

// The strokes in the order that the scene paints them.
fn strokes(body: World) -> List<Stroke> {
  (lace, trunks): (List<Kind>, List<Kind>) =
    ([:capillary, :lung], [:artery, :vein, :lung_vein, :heart])
  coats: List<(List<Kind>, Bool)> = [
    (lace, true),
    (trunks, true),
    (lace, false),
    (trunks, false),
    ([:bypass], true),
  ]
  var all = List<Stroke>()
  for coat, (kinds, has_wall) in coats {
    for k in body.network.vessels_of(kinds).sorted_by(k => tenths(body, k)) {
      vessel = body.network.vessels[k]
      var chain = pieces(body.network, vessel, 0)
      for edit piece in chain {
        piece.follow(Look.of(vessel, body.calibers[k], body.blood.lanes[k]), 1)
      }

      all.push(Stroke { vessel: k, coat, has_wall, pieces: chain })
    }
  }

  all
}

fn tenths(body: World, vessel: Size) -> Int {
  (body.network.vessels[vessel].radius * 10).to_int_clamped()
}

fn Stroke.paints(self, place: Vec2) -> Bool {
  @pieces.any(piece => piece.distance(place) <= if @has_wall { piece.wall_width } else { 0 })
}

// A body whose vessels have widened, with two clips and two bypasses that are far apart.
fn widened_body() -> World {
  var body = World(1)
  body.add_bypass(shunt)
  body.add_bypass([vec2(0, -300), vec2(0, 300)])
  for place in [artery, vec2(0, 150)] { body.toggle_pinch(place, 20) }
  for _ in 0..25 * 60 { body.tick() }
  body
}

// A place that's in a vessel or just outside it, and is often near where it meets another.
fn place_near(edit rng: Rng, vessel: Vessel) -> Vec2 {
  aside = vec2(F32(rng.float()), F32(rng.float())) * 2 - 1
  vessel.course.place_at(F32(rng.float())) + aside * (vessel.radius * 1.5 + 4)
}

test "at any zoom, Pinch and Measure take the vessel that's painted under a click" {
  set_time_limit(5m)
  (body, reach) = (widened_body(), each(F32(1.3), whole_leaf))
  all = strokes(body)
  var rng = random.new(1), hidden = 0, freed = copy body
  for site in body.pinches() { freed.toggle_pinch(body.network.place_of(site), reach) }
  expect freed.pinches().is_empty()
  for kind in [Kind.artery, :vein, :capillary, :lung, :lung_vein, :heart, :bypass] {
    members = body.network.vessels_of([kind])
    for _ in 0..250 {
      place = place_near(edit rng, body.network.vessels[members[rng.below(members.size)]])
      painted = all.filter(stroke => stroke.paints(place))
      top = painted.last() else continue
      var probes = Probes()
      probes.toggle(body, place, reach) catch _ {}

      // Only the heart refuses a probe.
      taken = probes.on.first()?.site.vessel else network.heart

      // A vessel doesn't hide one that's as wide, nor one that it opens into by its round end, even
      // where a clip has squeezed that one.
      line = body.network.vessels[top.vessel].course
      is_at_end = [0, line.piece_count()].has(line.nearest(place).0)
      expect painted.any(stroke => stroke.vessel == taken and stroke.coat == top.coat)
        or (is_at_end and body.calibers[taken].pinch is not none)
      expect taken == top.vessel or tenths(body, taken) == tenths(body, top.vessel) or is_at_end
      if painted.any(stroke => stroke.coat < top.coat and stroke.vessel != top.vessel) {
        hidden += 1
      }

      if body.pinches().any(site => Clip(body.network, site, 0).covers(place)) { continue }

      // For Pinch, a pinched vessel keeps the places that it has once it's freed.
      keeper =
        body.pinches().first_where(site => freed.site_at(place, reach)?.vessel == site.vessel)
      expect (body.pinch_site(place, reach)?.vessel else network.heart)
        == (keeper?.vessel else taken)
    }
  }

  expect hidden > 300
}

test "at any zoom, a click on a bypass's paint takes it out" {
  set_time_limit(5m)
  body = widened_body()
  var rng = random.new(1)
  for stroke in strokes(body).filter(stroke => stroke.coat == 4) {
    for _ in 0..60 {
      place = place_near(edit rng, body.network.vessels[stroke.vessel])
      if not stroke.paints(place) { continue }
      var clicked = copy body
      expect clicked.remove_bypass(place, 1.3) succeeds
      expect clicked.network.vessels[stroke.vessel].kind == :removed
    }
  }
}
