import shading { vec2 }
import ../fixtures { artery, dark, detour, lower, upper, whole_leaf }

test "a bypass follows the hand, and ends on the junctions nearby" {
  body = Network(1)
  graft = along(body, [], [vec2(-300, -300), vec2(-100, -500), vec2(100, -300)])
  expect graft.course.start() == body.junctions[graft.inlet].at
  expect graft.course.finish() == body.junctions[graft.outlet].at
  expect (graft.course.start() - vec2(-300, -300)).length() < 50
  expect (graft.course.finish() - vec2(100, -300)).length() < 50
  expect graft.course.nearest(vec2(-100, -500)).1 < 50
}

test "a line that can't be a bypass is refused, with the reason" {
  var body = Network(1)
  (here, there) = (vec2(-300, -300), vec2(800, 300))
  expect along(body, [], [here]) fails Refusal.too_short
  expect along(body, [], [here, there, here]) fails Refusal.too_short
  expect along(body, [], [here, dark]) fails Refusal.loose_end
  expect along(body, [], [here, there, here, there, here, there]) fails Refusal.too_long
  for _ in 0..24 { body.add(along(body, [], [here, there])) }
  expect along(body, [], [here, there]) fails Refusal.too_many
}

// A body with a bypass along each of these lines, and the index of the first.
fn with_bypasses(trails: [List<Vec2>]) -> (Network, Size) {
  var body = Network(1)
  first = body.vessels.size
  for trail in trails { body.add(along(body, [], trail)) }
  (body, first)
}

test "a click finds only a bypass, and just as far away as Pinch would" {
  (body, first) = with_bypasses([detour])
  reach = each(F32(1), whole_leaf)
  for place in [artery, vec2(-700, -423), dark] { expect nearest(body, place, reach) is none }

  places = List.filled_by(400, k => vec2(1250 + F32(k) * 0.3, -600))
  found = places.map(place => nearest(body, place, reach))
  expect found == places.map(place => body.site_near(place, reach)?.vessel)
  expect found.has(first) and found.has(none)
}

test "of two in reach, a click finds the nearer, whichever was drawn last" {
  (body, first) = with_bypasses([upper, lower])
  expect nearest(body, vec2(-880, -30), whole_leaf) == first
  expect nearest(body, vec2(-880, 20), whole_leaf) == first + 1
}

test "where two cross, a click on the line of one finds it, even beside a point of the other" {
  var close_calls = 0
  for y in [F32(-300), -400, -500] {
    (body, first) = with_bypasses([upper, [vec2(-1100, y), vec2(-600, y)]])
    (line, other) = (body.vessels[first].course, body.vessels[first + 1].course)
    for k in 0..2000 {
      place = line.place_at(0.3 + F32(k) / 5000)
      if other.distance_to(place) < 0.1 { continue }
      if other.nearest(place).1 < line.nearest(place).1 { close_calls += 1 }
      expect nearest(body, place, whole_leaf) == first
    }
  }

  expect close_calls > 0
}

test "of two along one line, a click finds the last drawn, however the hand went" {
  again = each(upper, upper.reversed(), [vec2(-903, -4), vec2(-846, -843)])
  (body, first) = with_bypasses([upper, again])
  for k in 0..100 {
    expect nearest(body, vec2(-874 + F32(k % 7), -100 - F32(k) * 6), whole_leaf) == first + 1
  }
}
