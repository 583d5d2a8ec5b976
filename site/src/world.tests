import ./body/anatomy { Kind }

fn World.run(edit self, seconds: Int) {
  for _ in 0..seconds * ticks_per_second { @tick() }
}

test "flows waver, and some capillaries carry almost no cells" {
  set_time_limit(120s)
  var world = World(1)
  world.run(20)
  before = copy world.flow.rates
  world.run(5)
  (after, all) = (world.flow.rates, world.network.vessels_of([:capillary]))
  expect all.count(k => (after[k] / before[k] - 1.0).abs() > 0.2) > all.size / 4
  expect all.count(k => after[k] * before[k] < 0.0) > 20
  expect all.size / 30 < all.count(k => world.blood.lanes[k].cells.is_empty()) < all.size / 4
  expect all.count(k => flow.crowding(world.blood.lanes[k]) > 0.95) < all.size / 10
}

fn World.mean_oxygen(self, kind: Kind) -> F64 {
  var cells = 0, units = 0
  for k, file in @blood.lanes {
    if @network.vessels[k].kind != kind { continue }
    cells += file.cells.size
    units += file.cells.sum(cell => cell.oxygen)
  }

  F64(units) / F64(cells)
}

test "at rest, blood leaves the heart full, comes back half spent, and feeds most of the tissue" {
  set_time_limit(120s)
  var world = World(each(1, 2))
  world.run(30)
  expect world.mean_oxygen(:heart) > 3.9
  expect 1.8 < world.mean_oxygen(:vein) < 2.6
  expect world.blood.stores.count(store => tissue.hunger(store) > 0.5) < world.blood.stores.size / 6
}
