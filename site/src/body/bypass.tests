import shading { vec2 }
import ../fixtures { dark }

test "a bypass follows the hand, and ends on the junctions nearby" {
  body = Network(1)
  graft = along(body, [], [vec2(-300, -300), vec2(-100, -500), vec2(100, -300)])
  expect graft.course.start() == body.junctions[graft.inlet].at
  expect graft.course.finish() == body.junctions[graft.outlet].at
  expect (graft.course.start() - vec2(-300, -300)).length() < 50
  expect (graft.course.finish() - vec2(100, -300)).length() < 50
  expect graft.course.nearest(vec2(-100, -500)).1 < 50
}

test "a line that can't be a bypass is refused, with the reason" {
  var body = Network(1)
  (here, there) = (vec2(-300, -300), vec2(800, 300))
  expect along(body, [], [here]) fails Refusal.too_short
  expect along(body, [], [here, there, here]) fails Refusal.too_short
  expect along(body, [], [here, dark]) fails Refusal.loose_end
  expect along(body, [], [here, there, here, there, here, there]) fails Refusal.too_long
  for _ in 0..24 { body.add(along(body, [], [here, there])) }
  expect along(body, [], [here, there]) fails Refusal.too_many
}
