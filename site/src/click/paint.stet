// Finds the vessels that the picture paints at a place, and the one of them that's on top.
import shading { Vec2 }
import ../body/anatomy { Kind }
import ../body/network { Network, Vessel }
import ../life/caliber { Caliber }
import ../shape/channel { Pose }

pub type Part = wall | blood

// The order in which the scene paints them, from the bottom up.
pub table coat(kind: Kind, part: Part) -> Int {
  :bypass             | _      => 4
  :capillary or :lung | :wall  => 0
  _                   | :wall  => 1
  :capillary or :lung | :blood => 2
  _                   | :blood => 3
}

// How one vessel lies over a place. `depth` is how far the place is inside its blood.
pub data Paint { vessel: Size, coat: Int, depth: F32 }

// All of the vessels that lie over one place. `top` is none on bare tissue.
pub data Pile { paints: List<Paint>, top: Paint? }

// What would lie at a place if the vessels had these widths, and none had a clip.
pub fn unclipped(body: Network, widths: [F64], place: Vec2) -> Pile {
  claim every found in result.paints { body.has(found.vessel) }
  claim if result.top is some(top) { body.has(top.vessel) }

  paints = body.in_body
    .filter(k => is_near(body.vessels[k], widths[k], place))
    .filter_map(k => paint_of(body, k, Caliber { width: widths[k] }, place))
  Pile { paints, top: topmost(body, paints, place) }
}

// What lies at a place just now. A clip only squeezes a vessel, so that's some of what would lie
// there without one.
pub fn drawn(body: Network, calibers: [Caliber], place: Vec2) -> Pile {
  claim every found in result.paints { body.has(found.vessel) }
  claim if result.top is some(top) { body.has(top.vessel) }

  whole = unclipped(body, caliber.widths(calibers), place).paints
  paints = whole.filter_map(found => paint_of(body, found.vessel, calibers[found.vessel], place))
  top = topmost(body, paints, place) else return Pile { paints, top: none }
  if is_beside(body, top, place) { return Pile { paints, top } }

  // A round end only fills in for the stretch that it opens into. If a clip has squeezed that one
  // away from here, the place is still its own.
  same_layer = whole.filter(found => layer(body, found) == layer(body, top))
  Pile { paints, top: topmost(body, same_layer, place) }
}

// This quickly rules out nearly every vessel, and most by their start alone, since no point of a
// course is farther from that than its length.
fn is_near(vessel: Vessel, width: F64, place: Vec2) -> Bool {
  (line, span) = (vessel.course, channel.span(vessel, width))
  (line.start() - place).length() - line.length <= span and line.nearest(place).1 <= span
}

fn paint_of(body: Network, index: Size, state: Caliber, place: Vec2) -> Paint? {
  claim if result is some(found) { found.vessel == index }

  vessel = body.vessels[index]
  var joints = channel.joints(body, vessel)
  for edit joint in joints { joint.follow(Pose.of(vessel, state)) }
  var outside = channel.span(vessel, state.width), is_painted = false
  for k in 0..joints.size - 1 {
    gap = channel.distance(joints[k], joints[k + 1], place)
    outside = min(outside, gap)
    if gap <= channel.wall_width(vessel, k) { is_painted = true }
  }

  if not is_painted { return none }
  part: Part = if outside <= 0 { :blood } else { :wall }
  Paint { vessel: index, coat: coat(vessel.kind, part), depth: -outside }
}

// A vessel's round end lies over the next stretch, and doesn't hide it, since they're one channel.
fn topmost(body: Network, paints: [Paint], place: Vec2) -> Paint? {
  paints.max_by(found => {
    girth = channel.girth(body.vessels[found.vessel])
    (found.coat, is_beside(body, found, place), girth, found.depth)
  })
}

// Whether a place is beside a vessel, and not on one of its round ends.
fn is_beside(body: Network, found: Paint, place: Vec2) -> Bool {
  body.vessels[found.vessel].course.runs_past(place)
}

// The lace, the trunks and the bypasses are each a layer, whose blood has a coat to itself.
fn layer(body: Network, found: Paint) -> Int { coat(body.vessels[found.vessel].kind, :blood) }
