// A body that runs by itself, and what holds for all tools. The trials folder has the rest.
import shading { vec2 }
import ./fixtures { dark, detour, shunt, within }
import ./helpers { in_first_cramp, mean_oxygen, pinch_at, run }

test "flows waver, and some capillaries carry almost no cells" {
  set_time_limit(120s)
  var world = World(1)
  run(edit world, 20)
  before = copy world.flow.rates
  run(edit world, 5)
  (after, all) = (world.flow.rates, world.network.vessels_of([:capillary]))
  expect all.count(k => (after[k] / before[k] - 1.0).abs() > 0.2) > all.size / 4
  expect all.count(k => after[k] * before[k] < 0.0) > 20
  expect all.size / 30 < all.count(k => world.blood.lanes[k].cells.is_empty()) < all.size / 4
  expect all.count(k => flow.crowding(world.blood.lanes[k]) > 0.95) < all.size / 10
}

test "at rest, blood leaves the heart full, comes back half spent, and feeds most of the tissue" {
  set_time_limit(120s)
  var world = World(each(1, 2))
  run(edit world, 30)
  expect mean_oxygen(world, :heart) > 3.9
  expect 1.8 < mean_oxygen(world, :vein) < 2.6
  expect world.blood.stores.count(store => tissue.hunger(store) > 0.5) < world.blood.stores.size / 6
}

test "each vessel's flow answers to its own width and crowding" {
  var world = World(1)
  world.add_bypass(shunt)
  world.work(Stroke { from: vec2(0, 0), to: vec2(300, 0), radius: 200 })
  run(edit world, 5)
  before = copy world
  world.tick()
  for k, vessel in world.network.vessels {
    if k == network.heart { continue }
    drop = world.flow.pressures[vessel.inlet] - world.flow.pressures[vessel.outlet]
    thickness = flow.viscosity(flow.crowding(before.blood.lanes[k]))
    rate = 26_000.0 * drop * vessel.conductance() * before.calibers[k].width.powi(4) / thickness
    expect (world.flow.rates[k] - rate).abs() < 1e-6
  }
}

test "a unit only ever goes to a patch that's beside its vessel" {
  var world = World(1)
  world.add_bypass(detour)
  run(edit world, 5)
  expect world.handovers.size > 1000
  for handover in world.handovers {
    expect (world.tissue.patches[handover.patch].at - handover.from).length() < 33
  }
}

test "there's a handover to show for each unit that the tissue gains, until it's old" {
  var world = World(1)
  before = world.blood.stores.sum()
  for _ in 0..30 { world.tick() }
  expect world.handovers.size * 10_000 == world.blood.stores.sum() + world.blood.used - before
  run(edit world, 2)
  expect world.handovers.all(handover => handover.tick >= 90)
}

test "a pinch, a bypass and Work are a student's work, but a cramp and what's undone aren't" {
  set_time_limit(120s)
  var world = in_first_cramp()
  expect not world.has_student_work()
  for has_work in [true, false] {
    pinch_at(edit world, vec2(-450, 20), within(10))
    expect world.has_student_work() == has_work
  }

  // This is in the cramp, where Work makes no difference that shows.
  place = (tissue.cramp_at(8.0) else panic("there's a cramp")).from
  dab = Stroke { from: place, to: place, radius: 80 }
  world.work(dab)
  world.rest(Stroke { ..dab, radius: 70 })
  expect world.has_student_work()
  world.rest(dab)
  expect not world.has_student_work()

  expect world.add_bypass([vec2(0, 0), dark]) fails _
  expect not world.has_student_work()
  world.add_bypass(shunt)
  expect world.has_student_work()
}

test "no tool moves a cell or changes the ledger" {
  var world = World(1)
  run(edit world, 1)
  before = copy world.blood
  stroke = Stroke { from: vec2(0, 0), to: vec2(300, 0), radius: 200 }
  world.work(stroke)
  world.rest(stroke)
  world.allow_cramps(true)
  pinch_at(edit world, vec2(-450, 20), within(10))
  world.add_bypass(shunt)

  after = world.blood
  expect before.used > 0
  expect (after.loaded, after.used, after.stores) == (before.loaded, before.used, before.stores)
  expect after.lanes[..before.lanes.size] == before.lanes
  expect after.lanes[before.lanes.size..].map(file => file.cells.size) == [0]
}

// ## Parts of a tick, for the tests in trials

// The calls that are made at once, if just these patches are starved.
pub fn calls_for(fed: World, starved: [Size]) -> List<F64> {
  var world = copy fed
  for patch in starved { world.blood.burn(patch, circulation.full_store) }
  world.answer_hunger()
  world.calibers.map(state => state.call)
}

// Sets the clock to this second, and takes the turn of a round in which cramps come and go.
pub fn take_cramps_turn(edit world: World, second: Int) {
  world.ticks = second * ticks_per_second
  world.take_turn(1)
}
