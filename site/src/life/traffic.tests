import ./helpers { long_branch, one_fork, short_branch }

test "the faster branch gets more than its share of the cells" {
  body = one_fork()
  steady = Flow(body, [0.25; 5])
  var blood = Circulation(filled_lanes(body, steady, 40), 0), fast = 0.0, slow = 0.0
  for tick in 0..30_000 {
    drive(edit blood, body, steady, 1.0 / 60.0, tick)
    fast += flow.crowding(blood.lanes[short_branch])
    slow += flow.crowding(blood.lanes[long_branch])
  }

  // A fair share would leave the two equally crowded.
  expect slow * 4.0 < fast < slow * 20.0
}

test "a cell moves at the speed of the blood" {
  body = one_fork()
  steady = Flow { pressures: [1.0, 0.0, 0.5, 0.5], rates: List.filled(5, 30.0) }
  var lanes = body.vessels.map(empty_lane)
  lanes[long_branch].enter(:inlet, 0, 4, 0)
  var blood = Circulation(lanes, 0)
  drive(edit blood, body, steady, 0.5, 0)
  expect blood.lanes[long_branch].cells[0].at == 15_000
}

test "the vessels start with exactly the cells that are asked for" {
  (body, count) = (one_fork(), each(0, 1, 77, 200))
  lanes = filled_lanes(body, Flow(body, [1.0; 5]), count)
  ids = lanes.flat_map(file => file.cells.map(cell => Int(cell.id)))
  expect ids.sorted() == List.filled_by(count, k => k)
}
