// Draws the vessels, as chains of short pieces with round ends.
import gpu
import graphics { RenderPass }
import shading { Quad, Rgb, Vec2, exp, ln, mix, saturate, smoothstep, srgb }
import ../body/anatomy { Kind }
import ../body/network { Network, Vessel, capillary_radius }
import ../life/caliber { Caliber, can_widen }
import ../life/flow { crowding }
import ../rules/lane { Lane }
import ../shape/channel { Joint, Pose }

const plasma = srgb(0xffe9d6)
const fresh_blood = srgb(0x9c0e26)
const half_spent_blood = srgb(0x35257a)
const spent_blood = srgb(0x141c58)
const call_color = srgb(0xffc31f)

table wall_color(kind: Kind) -> u32 {
  :lung_vein or :heart or :artery => 0xc8485a
  :capillary                      => 0xb06a7c
  :vein                           => 0x7468b8
  :lung                           => 0xb07a9c
  :bypass                         => 0x06b0a0
}

// What has changed about a vessel since its pieces were made. `oxygen` is its cells' mean.
pub data Look { pose: Pose, call: F32, crowding: F32, oxygen: F32 }

pub fn Look.of(vessel: Vessel, caliber: Caliber, file: Lane) -> Look {
  var units = 0
  for cell in file.cells { units += cell.oxygen }
  Look {
    pose: Pose.of(vessel, caliber),
    call: if can_widen(vessel) { F32(caliber.call) } else { 0 },
    crowding: F32(crowding(file)),
    oxygen: F32(units) / F32(max(file.cells.size, 1)),
  }
}

// `look` is the index of the vessel's Look.
pub data Piece {
  from: Joint,
  to: Joint,
  look: u32,
  wall: Rgb,
  wall_width: F32,
  blood: Rgb = plasma,
  call: F32 = 0,
}

pub fn pieces(network: Network, vessel: Vessel, look: u32) -> List<Piece> {
  (ends, wall) = (channel.joints(network, vessel), srgb(wall_color(vessel.kind)))
  List.filled_by(ends.size - 1, k => Piece {
    from: ends[k],
    to: ends[k + 1],
    look,
    wall,
    wall_width: channel.wall_width(vessel, k),
  })
}

// The color moves only `ease` of the way, or it would flicker as each cell came and went.
pub fn Piece.follow(edit self, look: Look, ease: F32) {
  @from.follow(look.pose)
  @to.follow(look.pose)
  @call = mix(@call, look.call, ease)
  @blood = @blood.mix(blood_color(look, @from.resting_radius), ease)
}

// A wide vessel is deep too, so it takes the color of its cells. A capillary shows clear plasma.
fn blood_color(look: Look, radius: F32) -> Rgb {
  tint = spent_blood
    .mix(half_spent_blood, smoothstep(0, 2.2, look.oxygen))
    .mix(fresh_blood, smoothstep(2.3, 3.7, look.oxygen))
  depth = smoothstep(0.9, 3.2, radius / capillary_radius) * smoothstep(0, 0.2, look.crowding)

  // Mixing the logarithms is how a dye deepens. Mixing the light itself would go through gray.
  plasma.map(ln).mix(tint.map(ln), depth).map(exp)
}

// How far a place is outside the piece's channel. It's negative inside.
fn Piece.distance(self, place: Vec2) -> F32 { channel.distance(@from, @to, place) }

fn Piece.quad(self, margin: F32) -> Quad {
  Quad.stroke(@from.at, @to.at, max(@from.radius, @to.radius) + margin)
}

const halo_width: F32 = 5

// A vessel has a golden edge while it widens to a call for blood.
pub fn draw_calls(edit pass: RenderPass, pieces: gpu.Buffer<Piece>) {
  pass.draw_quads(
    pieces,
    :alpha,
    piece => if piece.call > 0.3 {
      piece.quad(piece.wall_width + halo_width)
    } else {
      Quad.square(Vec2.zero(), 0)
    },
    (pixel, piece) => {
      outside = piece.distance(pixel.position_2d()) - piece.wall_width
      call_color.with_alpha(
        smoothstep(halo_width, 0, outside) * smoothstep(0.3, 1, piece.call) * 0.6
      )
    },
  )
}

// `blur` is the width of a pixel, over which edges fade.
pub fn draw_walls(edit pass: RenderPass, pieces: gpu.Buffer<Piece>, blur: F32) {
  pass.draw_quads(
    pieces,
    :alpha,
    piece => piece.quad(piece.wall_width + blur),
    (pixel, piece) => {
      outside = piece.distance(pixel.position_2d()) - piece.wall_width
      piece.wall.with_alpha(saturate(0.5 - outside / blur))
    },
  )
}

pub fn draw_plasma(edit pass: RenderPass, pieces: gpu.Buffer<Piece>, blur: F32) {
  pass.draw_quads(
    pieces,
    :alpha,
    piece => piece.quad(blur),
    (pixel, piece) => piece.blood.with_alpha(
      saturate(0.3 - piece.distance(pixel.position_2d()) / blur)
    ),
  )
}
