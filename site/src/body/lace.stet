// The lacework of capillaries. Seeds are scattered over the tissue, and a capillary runs between
// each seed and its neighbor, so that the seeds are the holes in the lace.
import random { Rng }
import shading { Vec2, direction, vec2 }
import ./anatomy { Outline, Strand, between, extent }
import ./course { Course }

const hole_size: F32 = 60.0

// A knot that's this near to a trunk is pulled onto it.
const trunk_reach: F32 = 39.0

// A place where capillaries meet.
data Knot { at: Vec2, is_on_trunk: Bool = false }

pub fn capillaries(edit rng: Rng, trunks: [Strand]) -> List<Strand> {
  seeds = scatter_seeds(edit rng)
  triangles = triangulate(seeds)
  stations = trunks.flat_map(trunk => trunk.course.stations().map(k => trunk.course.points[k]))
  knots = triangles.map(([a, b, c]) => knot_near((seeds[a] + seeds[b] + seeds[c]) / 3, stations))

  outline = Outline()
  is_kept = knots.map(knot => knot.is_on_trunk or outline.holds(knot.at))
  threads = touching(triangles).filter(((one, other)) => {
    is_kept[one] and is_kept[other] and not (knots[one].is_on_trunk and knots[other].is_on_trunk)
  })

  bend(edit rng, knots, threads)
}

// A honeycomb that's been shaken, so that some holes have five sides and some seven.
fn scatter_seeds(edit rng: Rng) -> List<Vec2> {
  step = vec2(hole_size, hole_size * 0.87)
  var seeds = List<Vec2>()
  for row in -1..(extent.y / step.y).to_int_clamped() + 2 {
    for column in 0..(extent.x / step.x).to_int_clamped() + 2 {
      shake = direction(between(edit rng, 0, 100)) * between(edit rng, 0.15, 0.42)
      seeds.push((vec2(F32(column) + F32(row % 2) / 2, F32(row)) + shake) * step - extent / 2)
    }
  }

  seeds
}

// The Delaunay triangles, which are those whose circles have no other seed inside.
fn triangulate(seeds: [Vec2]) -> List<[Int; 3]> {
  var triangles = List<[Int; 3]>()
  for a, seed in seeds {
    near = indexes_within(seeds, seed, hole_size * 2.2)
    for k, b in near {
      if b <= a { continue }
      for c in near[k + 1..] {
        is_empty = near.all(d => {
          d == a or d == b or d == c or not is_in_circle(seeds[d], seed, seeds[b], seeds[c])
        })

        if is_empty { triangles.push([a, b, c]) }
      }
    }
  }

  triangles
}

fn indexes_within(places: [Vec2], center: Vec2, radius: F32) -> List<Int> {
  var found = List<Int>()
  for index, place in places {
    if (place - center).length_squared() < radius * radius { found.push(index) }
  }

  found
}

// Whether a place is inside the circle through a, b and c.
fn is_in_circle(place: Vec2, a: Vec2, b: Vec2, c: Vec2) -> Bool {
  (u, v, w) = (a - place, b - place, c - place)
  lifted = u.dot(u) * v.cross(w) + v.dot(v) * w.cross(u) + w.dot(w) * u.cross(v)
  lifted * (b - a).cross(c - a) >= 0
}

// The pairs of triangles that share a side.
fn touching(triangles: [[Int; 3]]) -> List<(Int, Int)> {
  var owners = Map<(Int, Int), Int>(), pairs = List<(Int, Int)>()
  for index, corners in triangles {
    [a, b, c] = corners
    for side in [(a, b), (a, c), (b, c)] {
      if owners.get(side) is some(owner) { pairs.push((owner, index)) }
      owners[side] = index
    }
  }

  pairs
}

fn knot_near(place: Vec2, stations: [Vec2]) -> Knot {
  near = indexes_within(stations, place, trunk_reach)
  nearest = near.min_by(k => (stations[k] - place).length()) else return Knot { at: place }
  Knot { at: stations[nearest], is_on_trunk: true }
}

// Threads leave each knot at even angles, so that two make a smooth curve and three make a Y.
fn bend(edit rng: Rng, knots: [Knot], threads: [(Int, Int)]) -> List<Strand> {
  var pulls = List.filled(knots.size, vec2(0, 0))
  for (one, other) in threads {
    heading = (knots[other].at - knots[one].at).normalize_or_zero()
    if not knots[one].is_on_trunk { pulls[one] += heading * 0.45 }
    if not knots[other].is_on_trunk { pulls[other] -= heading * 0.45 }
  }

  twists = List.filled_by(knots.size, _ => direction(between(edit rng, -0.45, 0.45)))
  threads.map(((one, other)) => {
    (from, to) = (knots[one].at, knots[other].at)
    first = from + handle(to - from, pulls[one]).rotate(twists[one])
    second = to + handle(from - to, pulls[other]).rotate(twists[other])
    Strand { kind: :capillary, course: Course.curved(from, first, second, to) }
  })
}

fn handle(span: Vec2, pull: Vec2) -> Vec2 {
  (span.normalize_or_zero() - pull).normalize_or_zero() * (span.length() * 0.35)
}
