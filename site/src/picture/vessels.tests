import shading { vec2 }
import ../body/course { Course }

// Whether a vessel that hears a loud call is drawn with a golden edge.
fn is_golden(kind: Kind) -> Bool {
  course = Course.through([vec2(0, 0), vec2(60, 0)])
  vessel = Vessel { kind, course, inlet: 0, outlet: 1, radius: capillary_radius }
  Look.of(vessel, Caliber { call: 1.0 }, Lane(60_000, 4200)).call > 0
}

// A vessel that only passes a call on has no golden edge.
test is_golden {
  :artery    => true
  :capillary => true
  :vein      => false
  :bypass    => false
}
