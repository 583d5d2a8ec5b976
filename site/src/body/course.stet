// The line that a vessel follows. Places and lengths are in micrometers.
import shading { Vec2, saturate }

const point_gap: F32 = 7.0

// The points are evenly spaced, so a cell that passes them at a steady rate has a steady speed.
pub type Course { pub readonly points: List<Vec2>, pub readonly length: F32 } where points.size >= 2

// Follows straight lines from each corner to the next.
pub fn Course.through(corners: [Vec2]) -> Course {
  require corners.size >= 2

  var distances: List<F32> = [0.0]
  for k in 1..corners.size {
    distances.push(distances[k - 1] + (corners[k] - corners[k - 1]).length())
  }

  length = distances[corners.size - 1]
  pieces = (length / point_gap).ceil().to_int_clamped(4, 10_000)
  points = List.filled_by(pieces, k => {
    goal = length * F32(k) / F32(pieces)
    next = distances.partition_point(distance => distance < goal).clamp(1, corners.size - 1)
    span = max(distances[next] - distances[next - 1], 1e-6)
    corners[next - 1].mix(corners[next], saturate((goal - distances[next - 1]) / span))
  })

  Course { points: points + [corners[corners.size - 1]], length }
}

// Follows `curve` as its argument goes from 0.0 to 1.0.
pub fn Course.along(curve: fn(F32) -> Vec2) -> Course {
  Course.through(List.filled_by(65, k => curve(F32(k) / 64)))
}

// A cubic Bézier curve, which leaves `from` toward `first` and reaches `to` from `second`.
pub fn Course.curved(from: Vec2, first: Vec2, second: Vec2, to: Vec2) -> Course {
  Course.along(t => {
    u = 1 - t
    from * (u * u * u) + first * (3 * u * u * t) + second * (3 * u * t * t) + to * (t * t * t)
  })
}

// Keeps the two ends, and rounds off the corners between them by cutting them again and again.
pub fn Course.rounded(corners: [Vec2]) -> Course {
  require corners.size >= 2

  var points: List<Vec2> = corners
  for _ in 0..4 {
    var cut: List<Vec2> = [points[0]]
    for k in 1..points.size {
      cut.extend([points[k - 1].mix(points[k], 0.25), points[k - 1].mix(points[k], 0.75)])
    }

    cut.push(points[points.size - 1])
    points = cut
  }

  Course.through(points)
}

pub fn Course.piece_count(self) -> Size { @points.size - 1 }
pub fn Course.start(self) -> Vec2 { @points[0] }
pub fn Course.finish(self) -> Vec2 { @points[@piece_count()] }

// The index of the point that's about this share of the way along.
pub fn Course.index_at(self, share: F32) -> Size {
  (share * F32(@piece_count()) + 0.5).to_int_clamped(0, @piece_count())
}

// The place that's this share of the way along, or the end that the share is beyond.
pub fn Course.place_at(self, share: F32) -> Vec2 {
  pieces = saturate(share) * F32(@piece_count())
  index = pieces.to_int_clamped(0, @piece_count() - 1)
  @points[index].mix(@points[index + 1], pieces - F32(index))
}

const points_per_station = 5

// The indexes of the points where another vessel may join. They're far enough apart that no cell
// would get from one to the next within a tick.
pub fn Course.stations(self) -> List<Size> {
  count = max(@piece_count() / points_per_station, 1)
  List.filled_by(count + 1, k => Size(k * @piece_count() / count))
}

// The station that's about this share of the way along.
pub fn Course.station_at(self, share: F32) -> Size {
  stations = @stations()
  stations[(share * F32(stations.size - 1) + 0.5).to_int_clamped(0, stations.size - 1)]
}

// The direction at one of the points, with a length of 1.0.
pub fn Course.heading(self, index: Size) -> Vec2 {
  (@points[min(index + 1, @piece_count())] - @points[max(index - 1, 0)]).normalize_or_zero()
}

// The index of the point that's nearest to a place, and how far away that is.
pub fn Course.nearest(self, place: Vec2) -> (Size, F32) {
  var best: Size = 0, least = (@points[0] - place).length_squared()
  for index, point in @points {
    squared = (point - place).length_squared()
    if squared < least { (best, least) = (index, squared) }
  }

  (best, least.sqrt())
}

// How far a place is from the line itself, which may be nearer than any of its points.
pub fn Course.distance_to(self, place: Vec2) -> F32 {
  var least = (@start() - place).length()
  for k in 1..@points.size {
    least = min(least, distance_to_line(place, @points[k - 1], @points[k]))
  }

  least
}

// Whether a place is beside the line, and not beyond either end of it.
pub fn Course.runs_past(self, place: Vec2) -> Bool {
  point = @nearest(place).0
  ahead = (place - @points[point]).dot(@heading(point))
  (point > 0 or ahead >= 0) and (point < @piece_count() or ahead <= 0)
}

// The stretch from one of the points to a later one.
pub fn Course.part(self, from: Size, to: Size) -> Course { Course.through(@points[from..to + 1]) }

pub fn Course.reversed(self) -> Course { Course { points: @points.reversed(), length: @length } }

// How far a place is from the nearest point of a straight line.
pub fn distance_to_line(place: Vec2, from: Vec2, to: Vec2) -> F32 {
  (span, offset) = (to - from, place - from)
  (offset - span * saturate(offset.dot(span) / max(span.dot(span), 1e-6))).length()
}
