// The shape that a vessel has just now, for the picture to draw and a click to find. It's a chain
// of short pieces with round ends, each from one joint to the next.
import shading { Vec2, mix, saturate, smoothstep }
import ../body/network { Network, Vessel }
import ../life/caliber { Caliber }

// `grip` is 1.0 if the vessel is pinched at `pinch_at`.
pub data Pose { width: F32, grip: F32, pinch_at: Vec2 }

pub fn Pose.of(vessel: Vessel, caliber: Caliber) -> Pose {
  Pose {
    width: F32(caliber.width),
    grip: if caliber.pinch is none { 0 } else { 1 },
    pinch_at: vessel.course.points[caliber.pinch else 0],
  }
}

// One end of a piece.
pub data Joint { at: Vec2, heading: Vec2, resting_radius: F32, radius: F32 = 0 }

pub fn Joint.follow(edit self, pose: Pose) {
  squeeze = pose.grip * smoothstep(8 + @resting_radius * 2, 0, (@at - pose.pinch_at).length())
  @radius = @resting_radius * pose.width * (1 - squeeze * 0.8)
}

// How far a place is outside the blood of the piece between two joints. It's negative inside.
pub fn distance(from: Joint, to: Joint, place: Vec2) -> F32 {
  (span, offset) = (to.at - from.at, place - from.at)
  t = saturate(offset.dot(span) / max(span.dot(span), 1e-6))
  (offset - span * t).length() - mix(from.radius, to.radius, t)
}

// A bypass has a thick wall, which thins out at its ends so that they don't look sealed.
pub fn wall_width(vessel: Vessel, piece: Int) -> F32 {
  if vessel.kind != :bypass { return 0.2 + vessel.radius * 0.14 }
  3.5 * smoothstep(0, 3, F32(min(piece, vessel.course.piece_count() - 1 - piece)))
}

// A vessel flares where it meets a wider one.
pub fn joints(network: Network, vessel: Vessel) -> List<Joint> {
  line = vessel.course
  reach = min(line.length, vessel.radius * 5) / line.length
  (first, last) = (flare(network, vessel, vessel.inlet), flare(network, vessel, vessel.outlet))
  List.filled_by(line.points.size, k => {
    t = F32(k) / F32(line.piece_count())
    extra = first * smoothstep(reach, 0, t) + last * smoothstep(reach, 0, 1 - t)
    Joint { at: line.points[k], heading: line.heading(k), resting_radius: vessel.radius + extra }
  })
}

fn flare(network: Network, vessel: Vessel, junction: Size) -> F32 {
  var widest = vessel.radius
  for mouth in network.junctions[junction].mouths {
    widest = max(widest, network.vessels[mouth.vessel].radius)
  }

  min(widest - vessel.radius, vessel.radius * 0.25)
}

// Neither a vessel's blood nor its cells get farther than this from its middle line. A flare adds
// up to a quarter to its radius, and this allows twice that, since cells are also staggered.
pub fn spread(vessel: Vessel, width: F64) -> F32 { vessel.radius * F32(width) * 1.5 }

// No part of a vessel is this far from the nearest point of its course. The extra is for its wall,
// and for the gaps between the points.
pub fn span(vessel: Vessel, width: F64) -> F32 { spread(vessel, width) + 8 }

// Where two vessels of one layer meet, the one with the greater girth is drawn over the other.
pub fn girth(vessel: Vessel) -> Int { (vessel.radius * 10).to_int_clamped() }
