// How a probe looks in the picture: an outline round its stretch, an arrow, and a line to the tag
// that has its number. `pixel` is the length that one of the page's pixels covers.
import math { tau }
import shading { Rgb, Vec2, direction, srgb, white }
import ../body/anatomy { Kind, extent }
import ../measure/probe { Probe }
import ../world { World }
import ./marks { Mark, bar, joined }

const probe_color = srgb(0x38c8ff)

// Tags are this many pixels apart, if there's room.
const tag_gap: F32 = 24

pub data Tag { key number: Int, kind: Kind, at: Vec2 }

fn outline_radius(body: World, vessel: Size, pixel: F32) -> F32 {
  body.network.vessels[vessel].radius * F32(body.calibers[vessel].width) * 1.15 + 3 * pixel
}

// It goes round the vessel from junction to junction, and leaves its cells in view.
pub fn outline(body: World, vessel: Size, pixel: F32, color: Rgb) -> List<Mark> {
  (line, radius) = (body.network.vessels[vessel].course, outline_radius(body, vessel, pixel))
  sides = List.filled_by(line.points.size, k => line.heading(k).perpendicular() * radius)
  left = List.filled_by(sides.size, k => line.points[k] + sides[k])
  right = List.filled_by(sides.size, k => line.points[k] - sides[k])
  joined(left + right.reversed() + [left[0]], 1.2 * pixel, color)
}

fn arrow(body: World, probe: Probe, pixel: F32) -> List<Mark> {
  end = probe.arrow else return []
  heading = body.network.vessels[probe.site.vessel].course.heading(probe.site.point)
  forward = heading * pixel * (if end == :outlet { 1 } else { -1 })
  tip = body.network.place_of(probe.site) + forward * 9
  (neck, barb) = (tip - forward * 6, forward.perpendicular() * 5)
  joined([tip - forward * 18, tip, neck + barb, tip, neck - barb], 1.4 * pixel, white)
}

// Each tag goes beside its vessel, toward the middle of the body unless something is in the way.
pub fn tags(body: World, probes: [Probe], pixel: F32) -> List<Tag> {
  arrows = probes.map(probe => body.network.place_of(probe.site))
  var placed = List<Tag>()
  for probe in probes {
    (vessel, place) = (body.network.vessels[probe.site.vessel], body.network.place_of(probe.site))
    across = vessel.course.heading(probe.site.point).perpendicular()
    reach = outline_radius(body, probe.site.vessel, pixel) + tag_gap * pixel
    inward = across * (if across.dot(place) > 0 { -reach } else { reach })
    offsets = [0, 1, -1, 4, 3, -3, 2, -2].map(k => inward.rotate(direction(F32(k) * tau / 8)))
    spots = offsets.map(offset => place + offset) + offsets.map(offset => place + offset * 1.8)

    // It's worse to lose a number, under another or off the edge, than to hide an arrow.
    others = placed.map(tag => tag.at)
    at = spots.min_by(spot => {
      10 * (overlap(spot, others, pixel) + overhang(spot, pixel)) + overlap(spot, arrows, pixel)
    }) else panic("there are some")

    placed.push(Tag { number: probe.number, kind: vessel.kind, at })
  }

  placed
}

fn overlap(spot: Vec2, others: [Vec2], pixel: F32) -> F32 {
  var total: F32 = 0
  for other in others { total += max(tag_gap * pixel - (other - spot).length(), 0) }
  total
}

fn overhang(spot: Vec2, pixel: F32) -> F32 {
  (spot.abs() + tag_gap / 2 * pixel - extent / 2).max(Vec2.zero()).length()
}

pub fn marks_of(body: World, probes: [Probe], pixel: F32) -> List<Mark> {
  var lines = List<Mark>()
  for k, tag in tags(body, probes, pixel) {
    lines.push(bar(body.network.place_of(probes[k].site), tag.at, pixel, probe_color))
    lines.append(outline(body, probes[k].site.vessel, pixel, probe_color))
  }

  lines + probes.flat_map(probe => arrow(body, probe, pixel))
}
