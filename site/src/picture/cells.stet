// Draws the red cells. From afar each is a bead of color, and close up it shows its four units.
import gpu
import graphics { RenderPass }
import shading { Quad, Rgb, Rgba, Vec2, mix, saturate, smoothstep, srgb, vec2 }
import ../body/course { Course }
import ../rules/lane { Cell, Lane }
import ./vessels { Piece }

const half_length: F32 = 2.7
const half_width: F32 = 3.5

// Real blood only goes from scarlet to maroon. These are the colors of a textbook.
const colors: [Rgb; 5] = [
  srgb(0x1c4496),
  srgb(0x4050cc),
  srgb(0x7a34b4),
  srgb(0xc01866),
  srgb(0xf01c1c),
]

const oxygen_color = srgb(0xfff8c8)

const steps_per_piece = 128

// Every cell is sent to the GPU on every frame, so each is packed into one word. From the top, it
// has the steps along its layer's pieces, six bits of its id, and three for its oxygen.
pub type Bead = u32

// `first_piece` is where the vessel's pieces begin in its layer.
pub inline fn bead_of(cell: Cell, file: Lane, line: Course, first_piece: Int) -> Bead {
  steps = line.piece_count() * steps_per_piece
  step = (F64(cell.at) * F64(steps) / F64(file.length)).to_int_clamped(0, steps - 1)
  u32((first_piece * steps_per_piece + step) * 512 + cell.id % 64 * 8 + cell.oxygen)
}

// Which side of a wide vessel a cell keeps to, from -1.0 to 1.0. The square shuffles the 64
// choices, so that cells with ids in a row don't line up.
fn side_of(id: u32) -> F32 {
  choice = id % 64
  F32(choice * (choice * 22 + 39) % 64) / 31.5 - 1
}

fn leeway(radius: F32) -> F32 { max(radius - half_width, 0) }

// Where a cell is drawn, along and across from its place in the file. Only a trunk's cells are
// staggered along it, so that they don't march in ranks. A capillary is never that wide.
fn stray(side: F32, radius: F32) -> Vec2 {
  vec2((side * 90).sin() * leeway(radius - 4) * 0.7, side * leeway(radius))
}

pub fn quad(bead: Bead, pieces: [Piece], blur: F32) -> Quad {
  (step, side) = (bead >> 9, side_of(bead >> 3))
  piece = pieces[step / steps_per_piece]
  t = F32(step % steps_per_piece) / steps_per_piece
  radius = mix(piece.from.radius, piece.to.radius, t)
  heading = piece.from.heading.mix(piece.to.heading, t)
  center = piece.from.at.mix(piece.to.at, t) + stray(side, radius).rotate(heading)

  // With room to spare a cell tumbles, and in a tight spot it's squeezed.
  forward = heading.rotate(shading.direction(side * min(leeway(radius) * 0.6, 9)))
  Quad {
    center,
    across: forward * (half_length * margin(blur)),
    down: forward.perpendicular() * (min(half_width, radius) * margin(blur)),
  }
}

// A quad is this much larger than its cell, to leave room for the fading edge.
fn margin(blur: F32) -> F32 { 1 + 0.85 * blur / half_length }

fn color_at(oxygen: u32, uv: Vec2, blur: F32) -> Rgba {
  spot = (uv * 2 - 1) * margin(blur)
  (reach, soft) = (spot.length(), blur / half_length)
  plain = colors[min(oxygen, 4)]

  // The disc is thick round its rim and hollow in the middle.
  lit = 1 + smoothstep(0.75, 0.2, reach) * 0.25 - smoothstep(0.7, 1, reach) * 0.6
  close = (plain * lit + smoothstep(0.8, 0, reach) * 0.03).mix(
    unit_color(oxygen, spot, plain),
    unit_at(spot, soft),
  )
  plain.mix(close, smoothstep(0.45, 0.2, soft)).with_alpha(saturate(0.85 + (1 - reach) / soft))
}

// There's a dot in each quarter of the cell, which is lit if it holds a unit of oxygen.
fn unit_at(spot: Vec2, soft: F32) -> F32 {
  saturate(0.5 + (0.16 - ((spot.abs() - vec2(0.3, 0.25)) * vec2(0.88, 1.12)).length()) / soft)
}

fn unit_color(oxygen: u32, spot: Vec2, plain: Rgb) -> Rgb {
  quarter = shading.step(0, spot.x) + 2 * shading.step(0, spot.x * spot.y)
  if quarter < F32(oxygen) { oxygen_color } else { plain * 0.45 }
}

pub fn draw(edit pass: RenderPass, beads: gpu.Buffer<Bead>, pieces: gpu.Buffer<Piece>, blur: F32) {
  pass.draw_quads(
    beads,
    :alpha,
    bead => quad(bead, pieces.items(), blur),
    (pixel, bead) => color_at(bead & 7, pixel.uv, blur),
  )
}
