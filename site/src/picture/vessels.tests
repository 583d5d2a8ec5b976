import shading { vec2 }
import ../body/course { Course }
import ../world { World }

// Whether a vessel that hears a loud call is drawn with a golden edge.
fn is_golden(kind: Kind) -> Bool {
  course = Course.through([vec2(0, 0), vec2(60, 0)])
  vessel = Vessel { kind, course, inlet: 0, outlet: 1, radius: capillary_radius }
  Look.of(vessel, Caliber { call: 1.0 }, Lane(60_000, 4200)).call > 0
}

// A vessel that only passes a call on has no golden edge.
test is_golden {
  :artery    => true
  :capillary => true
  :vein      => false
  :bypass    => false
}

// ## A model of the order of painting, for click/painted.tests

// One vessel's walls or its blood, as the shaders paint them. Those in a `coat` go on in one draw.
pub data Stroke { vessel: Size, coat: Int, has_wall: Bool, pieces: List<Piece> }

// The strokes in the order that the scene paints them.
pub fn strokes(body: World) -> List<Stroke> {
  (lace, trunks): (List<Kind>, List<Kind>) =
    ([:capillary, :lung], [:artery, :vein, :lung_vein, :heart])
  coats: List<(List<Kind>, Bool)> = [
    (lace, true),
    (trunks, true),
    (lace, false),
    (trunks, false),
    ([:bypass], true),
  ]
  var all = List<Stroke>()
  for coat, (kinds, has_wall) in coats {
    for k in body.network.vessels_of(kinds).sorted_by(k => tenths(body, k)) {
      vessel = body.network.vessels[k]
      var chain = pieces(body.network, vessel, 0)
      for edit piece in chain {
        piece.follow(Look.of(vessel, body.calibers[k], body.blood.lanes[k]), 1)
      }

      all.push(Stroke { vessel: k, coat, has_wall, pieces: chain })
    }
  }

  all
}

pub fn tenths(body: World, vessel: Size) -> Int {
  (body.network.vessels[vessel].radius * 10).to_int_clamped()
}

pub fn Stroke.paints(self, place: Vec2) -> Bool {
  @pieces.any(piece => piece.distance(place) <= if @has_wall { piece.wall_width } else { 0 })
}
