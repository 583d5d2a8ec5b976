test "every body is one closed lacework, whose arteries and veins meet only through capillaries" {
  network = Network(each(1..=4))
  expect network.vessels.count(vessel => vessel.kind == :capillary) > 1500
  expect network.junctions.all(junction => junction.mouths.size >= 2)
  expect (network.vessels[heart].inlet, network.vessels[heart].outlet) == (1, 0)
  for junction in network.junctions {
    kinds = junction.mouths.map(mouth => network.vessels[mouth.vessel].kind)
    expect not (kinds.has(:artery) and kinds.has(:vein))
  }

  // A junction has a pressure between the heart's two only if it's linked to both.
  pressures = network.solver.pressures(network.vessels.map(vessel => vessel.conductance()))
  expect pressures[2..].all(level => 0.0 < level < 1.0)
}

test "each vessel runs from one of its junctions to the other" {
  network = Network(1)
  for vessel in network.vessels {
    expect vessel.course.start() == network.junctions[vessel.inlet].at
    expect vessel.course.finish() == network.junctions[vessel.outlet].at
    expect vessel.kind != :capillary or vessel.abreast() == 1.0
  }
}
