// Draws the heart's muscle and the lungs' air sacs.
import gpu
import graphics { RenderPass }
import shading { Quad, Rgba, Vec2, noise, random, saturate, sin, smoothstep, srgb, vec2, white }
import ../body/anatomy { heart_inlet, heart_outlet, in_lung, sides }

const air = srgb(0xd4ecfa)
const sac_wall = srgb(0x7898c8)
const muscle = srgb(0xfa5c6c)
const deep_muscle = srgb(0x8c0c30)

pub data Sac { at: Vec2, radius: F32 }

// Small sacs round the edge of each lung, and then larger ones on top of them in the middle.
pub fn air_sacs() -> List<Sac> {
  var sacs = List<Sac>()
  for across in [-1.05, 1.05, -0.75, 0.75, -0.4, 0.4, 0.0] {
    for side in sides {
      for row in 0..15 {
        along = 0.03 + (F32(row) + random(sacs.size) * 0.6) * 0.062
        radius = 40 - F32(across.abs()) * 16 + random(-sacs.size) * 13
        sacs.push(Sac { at: in_lung(side, along, F32(across)), radius })
      }
    }
  }

  sacs
}

fn sac_color(spot: Vec2, soft: F32) -> Rgba {
  gleam = smoothstep(0.45, 0, (spot + vec2(0.3, 0.35)).length())
  color = air.mix(sac_wall, smoothstep(0.35, 1.05, spot.length())).mix(white, gleam * 0.7)
  color.with_alpha(saturate((1 - spot.length()) / soft))
}

// `breath` goes from 0.0 to 1.0 as the lungs fill.
pub fn draw_lungs(edit pass: RenderPass, sacs: gpu.Buffer<Sac>, breath: F32, blur: F32) {
  pass.draw_quads(
    sacs,
    :alpha,
    sac => Quad.square(sac.at, sac.radius * (0.92 + breath * 0.3)),
    (pixel, sac) => sac_color(pixel.uv * 2 - 1, blur / sac.radius),
  )
}

// How far a spot is outside a heart whose point is at (0, 0), and whose lobes are up the y axis.
fn heart_distance(spot: Vec2) -> F32 {
  half = vec2(spot.x.abs(), spot.y)
  if half.x + half.y > 1 { return (half - vec2(0.25, 0.75)).length() - 0.3536 }
  if half.x + half.y < 0 { return half.length() }
  (half.x - half.y) * 0.7071
}

fn heart_color(spot: Vec2, soft: F32) -> Rgba {
  inset = 0.07 - heart_distance(spot)
  fibers = sin(inset * 130 + noise(spot * 7) * 7) * 0.06
  color = deep_muscle.mix(muscle, saturate(smoothstep(-0.06, 0.2, inset) * 0.9 + fibers))

  // The middle is clear enough to see the blood go through.
  window = smoothstep(0.2, 0.1, ((spot - vec2(0, 0.52)) * vec2(1, 0.5)).length())
  color.with_alpha(saturate(inset / soft) * (1 - window * 0.85))
}

// The heart lies on its side, and points down the artery.
pub fn draw_heart(edit pass: RenderPass, squeeze: F32, blur: F32) {
  size = 255 - squeeze * 30
  pass.draw_quads(
    gpu.Buffer.of([heart_inlet.mix(heart_outlet, 0.3)]),
    :alpha,
    center => Quad.square(center, size * 0.7),
    (pixel, center) => {
      offset = (pixel.position_2d() - center) / size
      heart_color(vec2(offset.y * 1.2, 0.55 - offset.x), blur / size)
    },
  )
}
