// The plan of the large vessels. The tissue is shaped like a leaf, with the heart at its stalk. An
// artery runs down the middle, and a vein comes back along each edge and through a lung. Their
// branches reach between each other, like the fingers of two hands.
import math { pi }
import random { Rng }
import shading { Vec2, direction, mix, noise, sin, vec2 }
import ./course { Course }

pub type Kind = heart | artery | capillary | vein | lung | lung_vein | bypass

// The whole body fits in a rectangle of this size, whose middle is at (0, 0).
pub const extent = vec2(3000, 2030)

pub const heart_inlet = vec2(-1215, 0)
pub const heart_outlet = vec2(-1040, 0)

// The two halves are mirror images, apart from their branches. A side is the sign of y.
pub const sides: [F32; 2] = [-1, 1]

const tip = vec2(1400, 0)

const margin_corners: [Vec2; _] = [
  tip,
  vec2(1290, 330),
  vec2(900, 720),
  vec2(300, 900),
  vec2(-350, 915),
  vec2(-780, 860),
  vec2(-1010, 800),
  vec2(-1075, 700),
]

const lung_root = vec2(-1240, 130)

// A vessel as it's first sketched. Blood usually runs from the start of the course to its finish.
pub data Strand { kind: Kind, course: Course }

pub fn between(edit rng: Rng, low: F32, high: F32) -> F32 { mix(low, high, F32(rng.float())) }

// A trunk that joins another has one end exactly on one of that one's stations.
pub fn trunks(edit rng: Rng) -> List<Strand> {
  phase = between(edit rng, 0, 6)
  midrib = Course.along(t => {
    heart_outlet.mix(vec2(1230, 0), t) + vec2(0, sin(t * 11 + phase) * sin(t * pi) * 30)
  })

  var all: List<Strand> = [Strand { kind: :artery, course: midrib }]
  var limbs = List<Strand>()
  for side in sides {
    edge = margin(side)
    all.push(Strand { kind: :vein, course: edge })
    all.push(Strand { kind: :vein, course: border(side) })
    for rank in 0..branches_per_side { limbs.push(branch(edit rng, midrib, edge, rank)) }
  }

  all.extend(limbs)
  for limb in limbs {
    for twig in twigs(edit rng, limb) {
      if all.all(other => other.kind == twig.kind or other.is_clear_of(twig)) { all.push(twig) }
    }
  }

  all
}

fn Strand.is_clear_of(self, twig: Strand) -> Bool {
  twig.course.stations().all(index => @course.nearest(twig.course.points[index]).1 > 75)
}

// The vein along one edge, from the tip to the lung.
pub fn margin(side: F32) -> Course {
  Course.rounded(margin_corners.map(corner => corner * vec2(1, side)))
}

// How far along the margin the tissue ends.
const border_share: F32 = 0.9

// The small vein that closes off the tissue beside the lung.
fn border(side: F32) -> Course {
  edge = margin(side)
  mouth = edge.points[edge.station_at(border_share)]
  Course.curved(vec2(-900, 110 * side), vec2(-830, 260 * side), vec2(-740, 660 * side), mouth)
}

const branches_per_side = 7

// Arteries and veins take turns. Each stops short of the far trunk, so that blood can only get
// across by the capillaries.
fn branch(edit rng: Rng, midrib: Course, edge: Course, rank: Int) -> Strand {
  share = (F32(rank) + between(edit rng, -0.1, 0.1)) / F32(branches_per_side - 1)
  foot = midrib.points[midrib.station_at(mix(0.11, 0.8, share))]
  head = edge.points[edge.station_at(mix(0.8, 0.16, share))]
  (first, second) =
    (foot.mix(head, 0.2) + vec2(170, 0), foot.mix(head, 0.75) + vec2(130 - share * 70, 0))
  arc = meander(edit rng, Course.curved(foot, first, second, head))
  if rank % 2 == 0 {
    Strand { kind: :artery, course: arc.part(0, arc.index_at(0.8)) }
  } else {
    Strand { kind: :vein, course: arc.part(arc.index_at(0.26), arc.piece_count()) }
  }
}

// Bends a course this way and that, but leaves its ends where they are.
fn meander(edit rng: Rng, line: Course) -> Course {
  seed = between(edit rng, 0, 100)
  Course.through(List.filled_by(line.points.size, k => {
    t = F32(k) / F32(line.piece_count())
    sway = (noise(vec2(t * line.length / 170, seed)) - 0.5) * t * (1 - t) * 330
    line.points[k] + line.heading(k).perpendicular() * sway
  }))
}

// Twigs grow to the left and the right in turn, and lean toward the limb's thin end.
fn twigs(edit rng: Rng, limb: Strand) -> List<Strand> {
  (line, is_artery) = (limb.course, limb.kind == :artery)
  count = (line.length / 110).to_int_clamped(1, 9)
  List.filled_by(count, k => {
    outward = mix(0.22, 1, (F32(k) + between(edit rng, 0, 0.4)) / F32(count))
    index = line.station_at(if is_artery { outward } else { 1 - outward })
    reach = line.heading(index) * between(edit rng, 115, 150) * (if is_artery { 1 } else { -1 })
    turn: F32 = if k % 2 == 0 { 1 } else { -1 }
    twig = Course.along(t => line.points[index] + reach.rotate(direction(turn * (1 - t * 0.3))) * t)
    Strand { kind: limb.kind, course: if is_artery { twig } else { twig.reversed() } }
  })
}

// ## The lungs

// A place in a lung. `along` goes from 0.0 where blood enters to 1.0 where it leaves, and `across`
// from -1.0 to 1.0.
pub fn in_lung(side: F32, along: F32, across: F32) -> Vec2 {
  top = margin_corners[margin_corners.size - 1]
  width = max(4 * along * (1 - along), 0).pow(0.7) * (215 - along * 50)
  sideways = (lung_root - top).normalize_or_zero().perpendicular()
  (top.mix(lung_root, along) + sideways * (across * width)) * vec2(1, side)
}

// The vessel that takes fresh blood from a lung to the heart.
pub fn lung_vein(side: F32) -> Course {
  Course.curved(in_lung(side, 1, 0), vec2(-1262, 60 * side), vec2(-1265, 10 * side), heart_inlet)
}

// ## The tissue

pub type Outline { corners: List<Vec2> }

// The edge of the half of the tissue that has a positive y.
pub fn Outline.new() -> Outline {
  edge = margin(1)
  points = edge.points[..edge.station_at(border_share)] + border(1).points.reversed()
  Outline { corners: points.chunks(6).map(chunk => chunk[0]) + [vec2(-930, 0)] }
}

// A place is inside if a line from it to the right crosses the edge an odd number of times.
pub fn Outline.holds(self, place: Vec2) -> Bool {
  y = place.y.abs()
  var is_inside = false
  for k in 1..@corners.size {
    (from, to) = (@corners[k - 1], @corners[k])
    if (from.y > y) != (to.y > y) and place.x < mix(from.x, to.x, (y - from.y) / (to.y - from.y)) {
      is_inside = not is_inside
    }
  }

  is_inside
}
