fn World.run(edit self, seconds: Int) {
  for _ in 0..seconds * ticks_per_second { @tick() }
}

fn World.capillaries(self) -> List<Int> {
  List.filled_by(@network.vessels.size, k => k).filter(k => @network.vessels[k].kind == :capillary)
}

test "flows waver, and some capillaries carry almost no cells" {
  set_time_limit(120s)
  var world = World(1)
  world.run(20)
  before = copy world.flow.rates
  world.run(5)
  (after, all) = (world.flow.rates, world.capillaries())
  expect all.count(k => (after[k] / before[k] - 1.0).abs() > 0.2) > all.size / 4
  expect all.count(k => after[k] * before[k] < 0.0) > 20
  expect all.size / 30 < all.count(k => world.blood.lanes[k].cells.is_empty()) < all.size / 4
  expect all.count(k => flow.crowding(world.blood.lanes[k]) > 0.95) < all.size / 10
}
