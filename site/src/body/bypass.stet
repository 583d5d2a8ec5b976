// Turns a line that a student has drawn into a new vessel between two junctions.
import shading { Vec2 }
import ./course { Course }
import ./network { Network, Site, Vessel, capillary_radius }

pub const radius = capillary_radius * 2.2

// A bypass starts empty and fills with cells from the rest of the body, so there's a limit to how
// much of them the body can supply.
const most_bypasses = 24
const longest: F32 = 5000

pub table Refusal | message: Str {
  loose_end       | "A bypass has to start and end on a vessel."
  too_short       | "Drag from one vessel to another that's farther away."
  too_long        | "That's too long for a bypass."
  too_many        | "There's no room for another bypass. Click one to take it out."
  none_there      | "There's no bypass there. Drag from one vessel to another to draw one."
}

// The junction where a bypass would be sewn on, if it ended here. That's the nearer end of the
// vessel, or of a pinched one, the end that's on this side of the clip.
pub fn junction_near(body: Network, pinches: [Site], place: Vec2) -> Size? {
  site = try body.site_near(place, 60)
  vessel = body.vessels[site.vessel]
  clip = pinches.first_where(pinch => pinch.vessel == site.vessel)
  divide = clip?.point else vessel.course.piece_count().ceil_div(2)
  if site.point < divide { vessel.inlet } else { vessel.outlet }
}

pub fn along(body: Network, pinches: [Site], trail: [Vec2]) -> Vessel {
  if body.vessels_of([:bypass]).size >= most_bypasses { fail Refusal.too_many }
  if trail.size < 2 { fail Refusal.too_short }
  drawn = Course.through(trail)
  inlet = junction_near(body, pinches, drawn.start()) else fail Refusal.loose_end
  outlet = junction_near(body, pinches, drawn.finish()) else fail Refusal.loose_end
  if inlet == outlet or drawn.length < 30 { fail Refusal.too_short }
  if drawn.length > longest { fail Refusal.too_long }

  line = smoothed(drawn, body.junctions[inlet].at, body.junctions[outlet].at)
  Vessel { kind: :bypass, course: line, inlet, outlet, radius }
}

// Takes out the shake of the hand, and stretches the line to meet the two junctions.
fn smoothed(drawn: Course, from: Vec2, to: Vec2) -> Course {
  stations = drawn.stations()
  middle = stations[1..stations.size - 1].map(k => {
    share = F32(k) / F32(drawn.piece_count())
    drawn.points[k] + (from - drawn.start()).mix(to - drawn.finish(), share)
  })

  Course.rounded([from] + middle + [to])
}
