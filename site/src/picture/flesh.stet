// Draws the tissue as a pavement of living cells, one for each patch. They blush with oxygen, and
// fade to ash without it.
import gpu
import graphics { Grid, RenderPass }
import shading { Rgb, Rgba, Vec2, exp, mix, noise, random, saturate, smoothstep, srgb, vec2 }
import ../body/anatomy { extent }
import ../life/tissue { columns, patch_size, richness, rows, seed_of }
import ../world { World }

const starved = srgb(0x9aa2b8)
const pale = srgb(0xe2d8da)
const rosy = srgb(0xfbcbc0)
const flushed = srgb(0xfa9e9c)

// `presence` is 1.0 for a patch, and 0.0 outside the tissue. `quirk` makes each look a bit unlike
// the next.
data Square { seed: Vec2, quirk: F32, presence: F32, oxygen: F32 = 0.5 }

pub type Flesh { squares: Grid<Square> }

pub fn Flesh.new(world: World) -> Flesh {
  var squares = Grid.filled(columns, rows, Square { seed: Vec2.zero(), quirk: 0, presence: 0 })
  squares.cells = gpu.Buffer.of(List.filled_by(columns * rows, k => Square {
    seed: seed_of(k),
    quirk: random(k * 3 + 1),
    presence: if world.tissue.squares[k] is none { 0 } else { 1 },
  }))

  Flesh { squares }
}

// Oxygen arrives in lumps, so the color follows it gradually, or it would flicker.
pub fn Flesh.update(edit self, world: World, ease: F32) {
  levels = gpu.Buffer.of(world.tissue.squares.map(square => {
    if square is some(patch) { richness(world.blood.stores[patch]) } else { 0 }
  }))

  @squares.cells.each((k, edit square) => {
    square.oxygen = mix(square.oxygen, levels.items()[k], ease)
  })
}

// What's round a place: the square that it belongs to, how far inside that one's edge it is, and
// smooth blends of the nearby squares' presence and oxygen.
data Surroundings { own: Square, inset: F32, presence: F32, oxygen: F32 }

fn survey(squares: Grid<Square>, place: Vec2) -> Surroundings {
  grid = (place + extent / 2) / patch_size
  (column, row) = (grid.x.to_int_clamped(1, columns - 2), grid.y.to_int_clamped(1, rows - 2))
  var own = squares.at(column, row), least: F32 = 1e9
  var rivals: F32 = 1e-30, weights: F32 = 1e-4, presence: F32 = 1e-8, oxygen: F32 = 0
  for k in 0..9 {
    square = squares.at(column + k % 3 - 1, row + k / 3 - 1)
    distance = (square.seed - place).length()
    if distance < least { (own, least) = (square, distance) }
    rivals += exp(-distance / 4)
    weight = smoothstep(patch_size * 1.1, 0, distance)
    weights += weight
    presence += weight * square.presence
    oxygen += weight * square.presence * square.oxygen
  }

  // Adding up all of the rivals, and not just taking the nearest, rounds the corners.
  nearest_rival = -4 * max(rivals - exp(-least / 4), 1e-30).ln()
  Surroundings {
    own,
    inset: (nearest_rival - least) / 2,
    presence: presence / weights,
    oxygen: oxygen / presence,
  }
}

fn blush(oxygen: F32) -> Rgb {
  starved
    .mix(pale, smoothstep(0, 0.3, oxygen))
    .mix(rosy, smoothstep(0.2, 0.52, oxygen))
    .mix(flushed, smoothstep(0.45, 0.9, oxygen))
}

fn color_at(squares: Grid<Square>, place: Vec2, blur: F32) -> Rgba {
  near = survey(squares, place)
  own = near.own
  skin = blush(mix(near.oxygen, own.oxygen, 0.4 * own.presence)) * (0.96 + own.quirk * 0.08)

  closeness = smoothstep(2.6, 0.5, blur)
  membrane = smoothstep(0.9 + blur, 0, near.inset) * 0.3 + smoothstep(7, 0, near.inset) * 0.14
  oval = (place - own.seed).rotate(shading.direction(own.quirk * 40)) * vec2(1, 1.3)
  nucleus = smoothstep(4 + blur, 3.8, oval.length()) * 0.3
  grain = noise(place * 0.55) * 0.09 * closeness
  shade = (membrane + nucleus + grain) * (0.4 + 0.6 * closeness)
  rim = smoothstep(1, 0.3, near.presence) * 0.6
  skin.mix(skin * skin * 0.5, saturate(shade + rim))
    .with_alpha(saturate((near.presence - 0.3) * 24 / blur))
}

pub fn Flesh.draw(self, edit pass: RenderPass, blur: F32) {
  pass.fill_with_alpha(:alpha, pixel => color_at(@squares, pixel.position_2d(), blur))
}
