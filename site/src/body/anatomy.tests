test "the tissue takes in the midrib, and leaves out the heart and the lungs" {
  outline = Outline()
  expect [vec2(0, 0), vec2(1300, 10), vec2(0, -850)].all(place => outline.holds(place))
  outside = [heart_outlet, in_lung(-1, 0.5, 1), vec2(0, 920), vec2(1300, 600)]
  expect not outside.any(place => outline.holds(place))
}

test "no artery touches a vein" {
  var rng = random.new(each(1..=4))
  all = trunks(edit rng)
  veins = all.filter(trunk => trunk.kind == :vein)
  for artery in all.filter(trunk => trunk.kind == :artery) {
    for point in artery.course.points {
      expect veins.all(vein => vein.course.nearest(point).1 > 15)
    }
  }
}
