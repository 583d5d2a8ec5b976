// Draws the vessels, as chains of short pieces with round ends.
import gpu
import graphics { RenderPass }
import shading { Quad, Rgb, Rgba, Vec2, mix, saturate, smoothstep, srgb }
import ../body/anatomy { Kind }
import ../body/network { Network, Vessel }

table wall_color(kind: Kind) -> Rgb {
  :heart or :artery => srgb(0xa8283c)
  :capillary        => srgb(0xa85a70)
  :vein             => srgb(0x4f3f86)
  :lung             => srgb(0xa87a98)
  :bypass           => srgb(0x0f9c92)
}

const plasma = srgb(0xffeedd)

pub data Piece {
  from: Vec2,
  to: Vec2,
  from_heading: Vec2,
  to_heading: Vec2,
  from_radius: F32,
  to_radius: F32,
  wall: Rgb,
}

pub fn pieces(network: Network, index: Size) -> List<Piece> {
  vessel = network.vessels[index]
  radii = resting_radii(network, vessel)
  List.filled_by(vessel.course.piece_count(), k => Piece {
    from: vessel.course.points[k],
    to: vessel.course.points[k + 1],
    from_heading: vessel.course.heading(k),
    to_heading: vessel.course.heading(k + 1),
    from_radius: radii[k],
    to_radius: radii[k + 1],
    wall: wall_color(vessel.kind),
  })
}

// The radius at each of a vessel's points. It flares where it meets a wider vessel.
fn resting_radii(network: Network, vessel: Vessel) -> List<F32> {
  line = vessel.course
  reach = min(line.length, vessel.radius * 5) / line.length
  (first, last) = (flare(network, vessel, vessel.inlet), flare(network, vessel, vessel.outlet))
  List.filled_by(line.points.size, k => {
    t = F32(k) / F32(line.piece_count())
    vessel.radius + first * smoothstep(reach, 0, t) + last * smoothstep(reach, 0, 1 - t)
  })
}

fn flare(network: Network, vessel: Vessel, junction: Size) -> F32 {
  var widest = vessel.radius
  for mouth in network.junctions[junction].mouths {
    widest = max(widest, network.vessels[mouth.vessel].radius)
  }

  min(widest - vessel.radius, vessel.radius * 0.25)
}

// How far a place is outside the piece's channel. It's negative inside.
fn Piece.distance(self, place: Vec2) -> F32 {
  span = @to - @from
  t = saturate((place - @from).dot(span) / max(span.dot(span), 1e-6))
  (place - @from - span * t).length() - mix(@from_radius, @to_radius, t)
}

fn Piece.quad(self, margin: F32) -> Quad {
  Quad.stroke(@from, @to, max(@from_radius, @to_radius) + margin)
}

fn Piece.wall_width(self) -> F32 { 0.5 + @from_radius * 0.14 }

// `blur` is the width of a pixel, over which edges fade.
pub fn draw_walls(edit pass: RenderPass, pieces: gpu.Buffer<Piece>, blur: F32) {
  pass.draw_quads(
    pieces,
    :alpha,
    piece => piece.quad(piece.wall_width() + blur),
    (pixel, piece) => {
      outside = piece.distance(pixel.position_2d()) - piece.wall_width()
      piece.wall.with_alpha(saturate(0.3 - outside / blur))
    },
  )
}

pub fn draw_plasma(edit pass: RenderPass, pieces: gpu.Buffer<Piece>, blur: F32) {
  pass.draw_quads(
    pieces,
    :alpha,
    piece => piece.quad(blur),
    (pixel, piece) => {
      plasma.with_alpha(saturate(0.3 - piece.distance(pixel.position_2d()) / blur))
    },
  )
}
