import shading { vec2 }

test "points are evenly spaced, however uneven the corners are" {
  line = Course.through([vec2(0, 0), vec2(1, 0), vec2(1, 0), vec2(28, 0)])
  expect line.length == 28.0
  expect line.points.map(point => point.x.round()) == [0.0, 7.0, 14.0, 21.0, 28.0]
  expect line.nearest(vec2(0, 5)) == (0, 5.0)
  expect line.nearest(vec2(20, 5)).0 == 3
  expect line.reversed().heading(0) == vec2(-1, 0)
}

test "rounding keeps the ends and cuts the corner" {
  bend = Course.rounded([vec2(0, 0), vec2(100, 0), vec2(100, 100)])
  expect bend.start() == vec2(0, 0)
  expect bend.finish() == vec2(100, 100)
  expect 15.0 < bend.nearest(vec2(100, 0)).1 < 20.0
}

test "a course that goes nowhere still has points" {
  expect Course.through([vec2(3, 4), vec2(3, 4)]).points == List.filled(5, vec2(3, 4))
}
