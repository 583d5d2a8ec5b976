import shading { random }
import ./filling { empty_lane, filled_lanes }
import ./helpers { drain, feed, long_branch, one_fork, short_branch }

test "the faster branch gets more than its share of the cells" {
  body = one_fork()
  steady = Flow(body, [0.25; 5])
  var blood = Circulation(filled_lanes(body, steady, 40), 0), fast = 0.0, slow = 0.0
  for tick in 0..30_000 {
    drive(edit blood, body, steady, 1.0 / 60.0, tick)
    fast += flow.crowding(blood.lanes[short_branch])
    slow += flow.crowding(blood.lanes[long_branch])
  }

  // A fair share would leave the two equally crowded.
  expect slow * 4.0 < fast < slow * 20.0
}

test "a cell moves at the speed of the blood" {
  body = one_fork()
  steady = Flow { pressures: [1.0, 0.0, 0.5, 0.5], rates: List.filled(5, 30.0) }
  var lanes = body.vessels.map(empty_lane)
  lanes[long_branch].enter(:inlet, 0, 4, 0)
  var blood = Circulation(lanes, 0)
  drive(edit blood, body, steady, 0.5, 0)
  expect blood.lanes[long_branch].cells[0].at == 15_000
}

// The first five vessels that a lone cell is in, while these rates hold.
fn journey(rates: [F64]) -> List<Int> {
  body = one_fork()
  steady = Flow { pressures: [1.0, 0.0, 0.5, 0.5], rates }
  var lanes = body.vessels.map(empty_lane), visited: List<Int> = [feed]
  lanes[feed].enter(:inlet, 0, 4, 100_000)
  var blood = Circulation(lanes, 0)
  for tick in 0..2000 {
    drive(edit blood, body, steady, 1.0 / 60.0, tick)
    vessel = blood.lanes.find_where(file => not file.cells.is_empty()) else panic("it's lost")
    if visited.size < 5 and visited.last() != vessel { visited.push(vessel) }
  }

  visited
}

test "a cell goes round whichever way the blood does, and never into a still branch" {
  heart = network.heart
  expect journey([90.0, 90.0, 90.0, 0.0, 90.0]) == [feed, short_branch, drain, heart, feed]
  expect journey([90.0, 90.0, 0.0, 90.0, 90.0]) == [feed, long_branch, drain, heart, feed]
  expect journey([-90.0, -90.0, 0.0, -90.0, -90.0]) == [feed, heart, drain, long_branch, feed]
  expect journey([90.0, 90.0, 0.0, -90.0, 90.0]) == [feed]
}

test "a lone cell enters its branch by no more than the blood's travel in two ticks" {
  body = one_fork()
  steady = Flow { pressures: [1.0, 0.0, 0.5, 0.5], rates: [30.0, 30.0, 30.0, 0.0, 30.0] }
  var lanes = body.vessels.map(empty_lane), tick = 0
  lanes[feed].enter(:inlet, 0, 4, 100_000)
  var blood = Circulation(lanes, 0)
  while tick < 600 and blood.lanes[short_branch].cells.is_empty() {
    drive(edit blood, body, steady, 1.0 / 60.0, tick)
    tick += 1
  }

  expect 0 <= blood.lanes[short_branch].cells[0].at <= 1000
}

test "in a whole body, no cell leaps into a vessel of any kind, by either end" {
  set_time_limit(120s)
  (body, seconds) = (Network(1), each(1.0 / 60.0, 1.0 / 40.0))
  ease = List.filled_by(body.vessels.size, k => 0.1 + F64(random(k)))
  uneven = Flow(body, ease)
  var blood = Circulation(filled_lanes(body, uneven, 24_000), 0), forward = 0, backward = 0
  for tick in 0..120 {
    var homes = List.filled(24_000, 0)
    for k, file in blood.lanes {
      for cell in file.cells { homes[cell.id] = k }
    }

    drive(edit blood, body, uneven, seconds, tick)
    for k, file in blood.lanes {
      speed = uneven.rates[k] / body.vessels[k].abreast()
      for cell in file.cells {
        if homes[cell.id] == k { continue }
        if speed > 0.0 { forward += 1 } else { backward += 1 }
        micrometers = F64(if speed > 0.0 { cell.at } else { file.length - cell.at }) / 1000.0
        expect micrometers <= 2.0 * speed.abs() * seconds + 1e-9
      }
    }
  }

  expect forward > 1000 and backward > 100
}
