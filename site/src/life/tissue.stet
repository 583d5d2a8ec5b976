// The patches of tissue: where they are, how hard they work, and the oxygen that they burn.
import shading { Vec2, direction, mix, random, smoothstep, vec2 }
import ../body/anatomy { Outline, extent }
import ../body/course { distance_to_line }
import ../rules/circulation { Circulation, Store, full_store, sips_per_unit }

// The body is ruled into squares of this size. Each has one seed, and a place belongs to the
// nearest seed. The seeds that fall in the tissue are its patches.
pub const patch_size: F32 = 28
pub const columns = (extent.x / patch_size).to_int_clamped() + 1
pub const rows = (extent.y / patch_size).to_int_clamped() + 1

// The units that a patch burns each second, at rest and flat out.
const resting_appetite: F32 = 0.5
const working_appetite: F32 = 2.1

// A patch works if it's been brushed, or if a cramp has seized it. Both go from 0.0 to 1.0.
// It's freed from when Rest ends its cramp until that cramp is over.
pub data Patch {
  square: Size,
  at: Vec2,
  brushed: F32 = 0,
  cramped: F32 = 0,
  is_freed: Bool = false,
}

pub fn Patch.effort(self) -> F32 { max(@brushed, @cramped) }

// `squares` has the patch in each square, row by row.
pub type Tissue {
  pub readonly patches: List<Patch>,
  pub readonly squares: List<Size?>,
  neighbors: List<(Size, Size)>,
}
  claim every patch in @patches { identical(patch.at, seed_of(patch.square)) }
  claim every (one, other) in @neighbors { are_side_by_side(@patches, one, other) }

// Whether the squares of these two patches share a side.
pub spec fn are_side_by_side(patches: [Patch], one: Int, other: Int) -> Bool {
  a = patches.get(one)?.square else return false
  b = patches.get(other)?.square else return false
  (a % columns - b % columns).abs() + (a / columns - b / columns).abs() == 1
}

pub fn seed_of(square: Int) -> Vec2 {
  shake = direction(random(square) * 100) * (0.18 + random(-square) * 0.27)
  (vec2(F32(square % columns), F32(square / columns)) + 0.5 + shake) * patch_size - extent / 2
}

pub fn Tissue.new() -> Tissue {
  outline = Outline()
  var patches = List<Patch>(), squares = List<Size?>(), neighbors = List<(Size, Size)>()
  for square in 0..columns * rows {
    invariant squares.size == square
    invariant every k, held in squares {
      if held is some(patch) { patches.get(patch)?.square == k }
    }

    // A new patch is only paired with the one to its left, and the one above it.
    invariant every (one, other) in neighbors { are_side_by_side(patches, one, other) }

    // The tissue reaches a little beyond the veins at its edge.
    at = seed_of(square)
    is_tissue = outline.holds(at - at.normalize_or_zero() * 42)
    squares.push(if is_tissue { patches.size } else { none })
    if not is_tissue { continue }
    if square % columns > 0 and squares[square - 1] is some(left) {
      neighbors.push((left, patches.size))
    }

    if square >= columns and squares[square - columns] is some(above) {
      neighbors.push((above, patches.size))
    }

    patches.push(Patch { square, at })
  }

  Tissue { patches, squares, neighbors }
}

pub fn Tissue.patch_at(self, place: Vec2) -> Size? {
  grid = (place + extent / 2) / patch_size
  middle = grid.y.to_int_clamped(1, rows - 2) * columns + grid.x.to_int_clamped(1, columns - 2)
  around = List.filled_by(9, k => middle + (k / 3 - 1) * columns + k % 3 - 1)
  @squares[try around.min_by(square => (seed_of(square) - place).length_squared())]
}

// One straight sweep of a brush.
pub data Stroke { from: Vec2, to: Vec2, radius: F32 }

// This is 1.0 well inside the stroke, and fades to 0.0 at its edge.
fn Stroke.strength_at(self, place: Vec2) -> F32 {
  smoothstep(@radius, @radius * 0.7, distance_to_line(place, @from, @to))
}

pub fn Stroke.crosses(self, patch: Patch) -> Bool {
  distance_to_line(patch.at, @from, @to) < @radius
}

pub fn Tissue.is_crossed_by(self, stroke: Stroke) -> Bool {
  @patches.any(patch => stroke.crosses(patch))
}

// Whether nothing has changed since, but for the patches that this stroke crosses.
pub spec fn Tissue.is_same_outside(self, stroke: Stroke, earlier: Tissue) -> Bool {
  identical((@squares, @neighbors), (earlier.squares, earlier.neighbors))
    and @patches.size == earlier.patches.size
    and every k, patch in earlier.patches { stroke.crosses(patch) or identical(@patches[k], patch) }
}

pub fn Tissue.work(edit self, stroke: Stroke) {
  for edit patch in @patches {
    if stroke.crosses(patch) {
      patch.brushed = max(patch.brushed, stroke.strength_at(patch.at))
    }
  }
}

pub fn Tissue.rest(edit self, stroke: Stroke) {
  // No patch that it crosses goes on working, whatever made it work.
  claim every patch in @patches {
    if stroke.crosses(patch) { patch.effort() == 0 }
  }

  for edit patch in @patches {
    if not stroke.crosses(patch) { continue }
    if patch.cramped > 0 { patch.is_freed = true }
    (patch.brushed, patch.cramped) = (0, 0)
  }
}

const seconds_between_cramps = 26.0

// Now and then a cramp spreads over some part of the tissue, and then lets go.
pub fn cramp_at(seconds: F64) -> Stroke? {
  number = (seconds / seconds_between_cramps).to_int_clamped(0, 1_000_000_000)
  age = F32(seconds % seconds_between_cramps)
  radius = smoothstep(3, 7, age) * smoothstep(19, 16, age) * 210
  from = vec2(200, 0) + direction(F32(number) * 2.4 + 1.9) * vec2(650, 450)
  if radius < 1 {
    none
  } else {
    Stroke { from, to: from + direction(random(number) * 9) * 170, radius }
  }
}

pub spec fn Tissue.has_no_cramp(self) -> Bool {
  every patch in @patches { patch.cramped == 0 }
}

// A cramp runs its course even while it isn't allowed, so switching doesn't make it a new one.
pub fn Tissue.set_cramp(edit self, cramp: Stroke?, is_allowed: Bool) {
  for edit patch in @patches {
    if cramp is none { patch.is_freed = false }
    patch.cramped = if is_allowed and not patch.is_freed {
      cramp?.strength_at(patch.at) else 0
    } else {
      0
    }
  }
}

// The share that a patch holds of the oxygen that it could.
pub fn richness(store: Store) -> F32 { F32(store) / F32(full_store) }

// This is 0.0 for a patch that has enough, and 1.0 for one that has nothing.
pub fn hunger(store: Store) -> F32 { smoothstep(0.35, 0, richness(store)) }

// Each patch burns what it needs for this long, and shares a little with its neighbors.
pub fn Tissue.breathe(self, edit blood: Circulation, seconds: F32) {
  claim before Circulation.seep(_, one, other) { are_side_by_side(@patches, one, other) }

  for index, patch in @patches {
    // A patch that's running out can't burn as much as it would like.
    supply = richness(blood.stores[index])
    units =
      mix(resting_appetite, working_appetite, patch.effort()) * seconds * supply / (supply + 0.05)
    blood.burn(index, (units * F32(sips_per_unit)).to_int_clamped(0, full_store))
  }

  for (one, other) in @neighbors { blood.seep(one, other) }
}
