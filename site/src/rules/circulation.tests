// The first lane has one cell at its inlet, and the second has one at its outlet.
fn two_lanes(oxygen: Oxygen) -> Circulation {
  var first = Lane(20_000, 3000), second = Lane(20_000, 3000)
  first.enter(:inlet, 0, oxygen, 0)
  second.enter(:outlet, 1, 1, 0)
  Circulation([first, second], 2)
}

fn Circulation.ids(self) -> List<List<Size>> { @lanes.map(file => file.cells.map(cell => cell.id)) }

test "a cell crosses into another vessel, no deeper than there's room for" {
  var blood = two_lanes(4)
  expect blood.cross(Mouth { vessel: 0, end: :inlet }, Mouth { vessel: 1, end: :inlet }, 90_000)
  expect blood.ids() == [[], [0, 1]]
  expect blood.lanes[1].cells[0] == lane.Cell { id: 0, at: 17_000, oxygen: 4 }
  expect (blood.cell_count, blood.loaded) == (2, 13)
}

test "a cell waits while another is in the mouth of its branch" {
  var blood = two_lanes(4)
  (from, to) = (Mouth { vessel: 0, end: :inlet }, Mouth { vessel: 1, end: :outlet })
  expect not blood.cross(from, to, 0)
  blood.advance(1, :inlet, 4000)
  expect blood.cross(from, to, 0)
  expect blood.ids() == [[], [1, 0]]
}

test "with a negative depth, a cell joins a full lane's file out in the junction, but no farther" {
  var blood = two_lanes(4)
  (from, to) = (Mouth { vessel: 0, end: :inlet }, Mouth { vessel: 1, end: :outlet })
  expect not blood.cross(from, to, -2999) and blood.cross(from, to, -3000)
  expect blood.lanes[1].cells.map(cell => (cell.id, cell.at)) == [(1, 20_000), (0, 23_000)]
}

test "a cell is counted as it crosses, with its oxygen, and not while it waits" {
  var blood = two_lanes(3)
  (from, to) = (Mouth { vessel: 0, end: :inlet }, Mouth { vessel: 1, end: :outlet })
  expect not blood.cross(from, to, 0)
  blood.advance(1, :inlet, 4000)
  expect blood.lanes.map(file => file.counts)
    == [lane.Counts { by_inlet: 1 }, lane.Counts { by_outlet: 1 }]

  expect blood.cross(from, to, 0)
  expect blood.lanes.map(file => file.counts)
    == [lane.Counts { by_inlet: 1, left: 1, oxygen_left: 3 }, lane.Counts { by_outlet: 2 }]
}

test "a cell loads no more than four units" {
  var blood = two_lanes(2)
  for _ in 0..5 { blood.load(0, 0) }
  expect (blood.lanes[0].cells[0].oxygen, blood.loaded) == (4, 13)
}

test "a full cell feeds half-full tissue until that's the richer of the two" {
  var blood = two_lanes(4)
  expect blood.release(0, 0, 1) and blood.release(0, 0, 1)
  expect not blood.release(0, 0, 1)
  expect blood.lanes[0].cells[0].oxygen == 2
  expect blood.stores == [40_000, 60_000]
}

test "a cell gives nothing to tissue that's just as rich, even when both are empty" {
  var even = two_lanes(2), empty = two_lanes(0)
  empty.burn(0, full_store)
  expect not even.release(0, 0, 0)
  expect not empty.release(0, 0, 0)
}

test "tissue burns only what it has, and its neighbor's oxygen then seeps in" {
  var blood = two_lanes(0)
  blood.burn(1, 50_000)
  expect blood.used == 40_000
  blood.seep(1, 0)
  expect blood.stores == [38_334, 1666]
}
