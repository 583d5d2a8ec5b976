// Helpers for the tests that run a whole body without the page.
import random { Rng }
import shading { Vec2 }
import ./body/anatomy { Kind }
import ./click/click { Tolerance }
import ./fixtures { whole_leaf }
import ./life/tally
import ./life/tissue
import ./measure/reading { Reading }
import ./ui/bench { Bench }
import ./ui/tools { Order }
import ./world { World, ticks_per_second }

pub fn run(edit world: World, seconds: Int) {
  for _ in 0..seconds * ticks_per_second { world.tick() }
}

// Clicks with Pinch.
pub fn pinch_at(edit world: World, place: Vec2, tolerance: Tolerance) {
  _ = click.pinch(edit world, place, tolerance)
}

pub fn places_in(world: World, vessel: Size) -> List<(Size, Int)> {
  world.blood.lanes[vessel].cells.map(cell => (cell.id, cell.at))
}

pub fn still_to_come(world: World) -> Int { tally.cells_to_come_back(world.network, world.blood) }

pub fn mean_oxygen(world: World, kind: Kind) -> F64 {
  var cells = 0, units = 0
  for k, file in world.blood.lanes {
    if world.network.vessels[k].kind != kind { continue }
    cells += file.cells.size
    units += file.cells.sum(cell => cell.oxygen)
  }

  F64(units) / F64(cells)
}

// The mean richness of the patches within 120 micrometers.
pub fn richness_near(world: World, place: Vec2) -> F32 {
  var total: F32 = 0, count: F32 = 0
  for k, patch in world.tissue.patches {
    if (patch.at - place).length() > 120 { continue }
    total += tissue.richness(world.blood.stores[k])
    count += 1
  }

  total / count
}

pub fn in_first_cramp() -> World {
  var world = World(1)
  world.allow_cramps(true)
  run(edit world, 8)
  world
}

pub fn some_place(edit rng: Rng, body: World) -> Vec2 {
  body.network.junctions[rng.below(body.network.junctions.size)].at
}

// ## A bench, with the orders that the page's tools would give

pub fn give(edit bench: Bench, order: Order) { expect bench.obey(order, whole_leaf) is none }

// Runs four ticks to a frame, with Cramps off, and returns the readings.
pub fn run_to(edit bench: Bench, seconds: Int) -> List<Reading> {
  var readings = List<Reading>()
  while bench.body.ticks < seconds * 60 { readings.append(bench.run(4.0 / 60.0, false)) }
  readings
}

// The first body, with a probe at each of these places.
pub fn bench_with(places: [Vec2]) -> Bench {
  var bench = Bench(1)
  for place in places { give(edit bench, :measure(place)) }
  bench
}

pub fn actions(taken: Reading) -> Text { taken.actions.map(deed => deed.name).join(" ") }
