// Draws the tissue as a pavement of living cells, one for each patch. They blush with oxygen, and
// fade to ash without it.
import gpu
import graphics { Grid, RenderPass }
import math { tau }
import shading {
  Rgb, Rgba, Vec2, cos, direction, exp, mix, noise, random, saturate, sin, smoothstep, srgb, vec2,
}
import ../body/anatomy { extent }
import ../life/tissue { columns, patch_size, richness, rows, seed_of }
import ../world { World }

const starved = srgb(0x8e9abc)
const pale = srgb(0xe2d8da)
const rosy = srgb(0xfbcbc0)
const flushed = srgb(0xfa9e9c)
const ember_edge = srgb(0xff8c00)
const ember_core = srgb(0xffe45c)

// `presence` is 1.0 for a patch, and 0.0 outside the tissue. `quirk` makes each look a bit unlike
// the next.
data Square { seed: Vec2, quirk: F32, presence: F32, oxygen: F32 = 0.5, effort: F32 = 0 }

pub type Flesh { squares: Grid<Square>, is_new: Bool = true }

pub fn Flesh.new(world: World) -> Flesh {
  var squares = Grid.filled(columns, rows, Square { seed: Vec2.zero(), quirk: 0, presence: 0 })
  squares.cells = gpu.Buffer.of(List.filled_by(columns * rows, k => Square {
    seed: seed_of(k),
    quirk: random(k * 3 + 1),
    presence: if world.tissue.squares[k] is none { 0 } else { 1 },
  }))

  Flesh { squares }
}

// Oxygen arrives in lumps, so the color follows it gradually, or it would flicker.
pub fn Flesh.update(edit self, world: World, ease: F32) {
  levels = gpu.Buffer.of(world.tissue.squares.map(square => {
    if square is some(patch) {
      vec2(richness(world.blood.stores[patch]), world.tissue.patches[patch].effort())
    } else {
      Vec2.zero()
    }
  }))

  share = if replace(edit @is_new, false) { 1 } else { ease }
  @squares.cells.each((k, edit square) => {
    level = levels.items()[k]
    (square.oxygen, square.effort) = (mix(square.oxygen, level.x, share), level.y)
  })
}

// What's round a place: the square that it belongs to, how far inside that one's edge it is, and
// smooth blends of the nearby squares' presence and oxygen.
data Surroundings { own: Square, inset: F32, presence: F32, oxygen: F32 }

fn survey(squares: Grid<Square>, place: Vec2) -> Surroundings {
  grid = (place + extent / 2) / patch_size
  (column, row) = (grid.x.to_int_clamped(1, columns - 2), grid.y.to_int_clamped(1, rows - 2))
  var own = squares.at(column, row), least: F32 = 1e9
  var rivals: F32 = 1e-30, weights: F32 = 1e-4, presence: F32 = 1e-8, oxygen: F32 = 0
  for k in 0..9 {
    square = squares.at(column + k % 3 - 1, row + k / 3 - 1)
    distance = (square.seed - place).length()
    if distance < least { (own, least) = (square, distance) }
    rivals += exp(-distance / 4)
    weight = smoothstep(patch_size * 1.1, 0, distance)
    weights += weight
    presence += weight * square.presence
    oxygen += weight * square.presence * square.oxygen
  }

  // Adding up all of the rivals, and not just taking the nearest, rounds the corners.
  nearest_rival = -4 * max(rivals - exp(-least / 4), 1e-30).ln()
  Surroundings {
    own,
    inset: (nearest_rival - least) / 2,
    presence: presence / weights,
    oxygen: oxygen / presence,
  }
}

fn blush(oxygen: F32) -> Rgb {
  starved
    .mix(pale, smoothstep(0, 0.3, oxygen))
    .mix(rosy, smoothstep(0.2, 0.52, oxygen))
    .mix(flushed, smoothstep(0.45, 0.9, oxygen))
}

// A working cell has an ember at its heart, and waves of flickering run across the tissue.
fn with_ember(skin: Rgb, own: Square, distance: F32, time: F32) -> Rgb {
  size = 8.5 + sin(time * 4 + own.quirk * 2 + own.seed.x * 0.02) * 1.3
  ember = ember_core.mix(ember_edge, smoothstep(1, size * 0.6, distance))
  skin.mix(ember, smoothstep(size, size * 0.6, distance) * own.effort)
}

fn color_at(squares: Grid<Square>, place: Vec2, time: F32, blur: F32) -> Rgba {
  near = survey(squares, place)
  own = near.own
  spot = (place - own.seed).rotate(direction(own.quirk * 40))
  skin = blush(mix(near.oxygen, own.oxygen, 0.4 * own.presence))

  // The detail is muted from afar, where it would only clutter the lace.
  closeness = smoothstep(2.6, 0.5, blur)
  membrane = smoothstep(0.9 + blur, 0, near.inset) * 0.3 + smoothstep(7, 0, near.inset) * 0.14
  nucleus = smoothstep(4 + blur, 3.8, (spot * vec2(1, 1.3)).length()) * 0.3
  grain = noise(place * 0.55) * 0.09 * closeness + own.quirk * 0.06
  rim = smoothstep(1, 0.3, near.presence) * 0.6
  shade = saturate((membrane + nucleus + grain) * (0.4 + 0.6 * closeness) + rim)
  with_ember(skin.mix(skin * skin * 0.5, shade), own, spot.length(), time)
    .with_alpha(saturate((near.presence - 0.3) * 24 / blur))
}

pub fn Flesh.draw(self, edit pass: RenderPass, seconds: F64, blur: F32) {
  // An F32 would get too coarse after some hours, and the twitching repeats anyway.
  time = F32(seconds % tau)
  pass.fill_with_alpha(:alpha, pixel => color_at(@squares, pixel.position_2d(), time, blur))
}
