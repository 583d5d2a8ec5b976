// Finds the vessel that a touch lands on. That's the one that shows there, or on bare tissue, the
// nearest that's within reach.
import shading { Vec2 }
import ../body/anatomy { Kind }
import ../body/bypass
import ../body/network { Network, Site, heart }
import ../life/caliber { Caliber }
import ./channel { Pose }

pub type Part = wall | blood

// The order in which the scene paints them, from the bottom up.
pub table coat(kind: Kind, part: Part) -> Int {
  :bypass             | _      => 4
  :capillary or :lung | :wall  => 0
  _                   | :wall  => 1
  :capillary or :lung | :blood => 2
  _                   | :blood => 3
}

// How one vessel lies over a place. `depth` is how far the place is inside its blood.
pub data Cover { vessel: Size, coat: Int, depth: F32 }

fn cover(body: Network, calibers: [Caliber], index: Size, place: Vec2) -> Cover? {
  claim if result is some(found) { found.vessel == index }

  (vessel, state) = (body.vessels[index], calibers[index])
  if vessel.course.nearest(place).1 > channel.span(vessel, state) { return none }

  var joints = channel.joints(body, vessel)
  for edit joint in joints { joint.follow(Pose.of(vessel, state)) }
  var outside = channel.span(vessel, state), is_covered = false
  for k in 0..joints.size - 1 {
    gap = channel.distance(joints[k], joints[k + 1], place)
    outside = min(outside, gap)
    if gap <= channel.wall_width(vessel, k) { is_covered = true }
  }

  if not is_covered { return none }
  part: Part = if outside <= 0 { :blood } else { :wall }
  Cover { vessel: index, coat: coat(vessel.kind, part), depth: -outside }
}

fn covers(body: Network, calibers: [Caliber], place: Vec2) -> List<Cover> {
  claim every found in result { body.has(found.vessel) }

  var all = List<Cover>()
  for index in body.in_body {
    if cover(body, calibers, index, place) is some(found) { all.push(found) }
  }

  all
}

// A vessel's round end lies over the next stretch, and doesn't hide it, since they're one channel.
fn topmost(body: Network, all: [Cover], place: Vec2) -> Cover? {
  all.max_by(found => {
    vessel = body.vessels[found.vessel]
    (found.coat, vessel.course.runs_past(place), channel.girth(vessel), found.depth)
  })
}

pub fn without_clips(calibers: [Caliber]) -> List<Caliber> {
  calibers.map(state => Caliber { ..state, pinch: none })
}

// The vessel that shows at a place, if any does.
pub fn top_cover(body: Network, calibers: [Caliber], place: Vec2) -> Cover? {
  claim if result is some(top) { body.has(top.vessel) }

  top = try topmost(body, covers(body, calibers, place), place)
  if body.vessels[top.vessel].course.runs_past(place) { return top }

  // A round end also fills in where a clip has squeezed the next stretch, which keeps that place.
  layer = coat(body.vessels[top.vessel].kind, :blood)
  same_layer = covers(body, without_clips(calibers), place)
    .filter(found => coat(body.vessels[found.vessel].kind, :blood) == layer)
  topmost(body, same_layer, place)
}

// Where a touch would put a clip or a probe. It's never on the heart.
pub fn site_at(body: Network, calibers: [Caliber], place: Vec2, reach: F32) -> Site? {
  claim if result is some(site) { site.vessel != heart and body.has(site.vessel) }
  claim if result is some(site) and body.vessels[site.vessel].kind == :bypass {
    site.vessel == bypass_at(body, calibers, place, reach)
  }

  var vessel =
    top_cover(body, calibers, place)?.vessel else (try body.site_near(place, reach)).vessel
  if body.vessels[vessel].kind == :bypass { vessel = try bypass_at(body, calibers, place, reach) }
  if vessel == heart { return none }
  Site { vessel, point: body.vessels[vessel].course.nearest(place).0 }
}

// Which of the bypasses a touch is meant for, whatever the tool.
pub fn bypass_at(body: Network, calibers: [Caliber], place: Vec2, reach: F32) -> Size? {
  claim if result is some(k) { body.has(k) and body.vessels[k].kind == :bypass }

  under = body.vessels_of([:bypass]).filter(k => cover(body, calibers, k, place) is not none)
  if under.is_empty() {
    bypass.nearest(body, place, reach)
  } else {
    bypass.nearest_of(body, under, place)
  }
}
