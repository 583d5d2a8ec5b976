// The shape of a surgeon's clip across a pinched vessel, for the picture to draw and a click to
// find.
import shading { Vec2 }
import ../body/course { distance_to_line }
import ../body/network { Network, Site }

// The dark edge round a clip, or any other mark, is this many of the screen's pixels wide.
pub const edge_pixels: F32 = 1.5

// A bar with a ring at its end. Each reaches its `half_width` to either side of its line, and the
// dark edge lies beyond that.
pub data Clip { bar: Bar, ring: Ring, edge: F32 }
pub data Bar { from: Vec2, to: Vec2, half_width: F32 }
pub data Ring { center: Vec2, radius: F32, half_width: F32 }

// `blur` is the width of one of the screen's pixels, since a clip is never too small to find again.
pub fn Clip.new(body: Network, site: Site, blur: F32) -> Clip {
  (vessel, center) = (body.vessels[site.vessel], body.place_of(site))
  across = vessel.course.heading(site.point).perpendicular()
  thickness = max(1 + vessel.radius * 0.2, blur * 2.2)
  reach = vessel.radius * 1.2 + thickness
  Clip {
    bar: Bar { from: center - across * reach, to: center + across * reach, half_width: thickness },
    ring: Ring {
      center: center + across * (reach + thickness * 2),
      radius: thickness * 1.7,
      half_width: thickness * 0.6,
    },
    edge: edge_pixels * blur,
  }
}

// Whether a place is on the bar, or on or inside the ring.
pub fn Clip.covers(self, place: Vec2) -> Bool {
  distance_to_line(place, @bar.from, @bar.to) <= @bar.half_width + @edge
    or (place - @ring.center).length() <= @ring.radius + @ring.half_width + @edge
}
