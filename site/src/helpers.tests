// Helpers for the tests that run a whole body without the page.
import random { Rng }
import shading { Vec2 }
import ./fixtures { whole_leaf }
import ./measure/reading { Reading }
import ./ui/bench { Bench }
import ./ui/tools { Order }
import ./world { World, ticks_per_second }

pub fn run(edit world: World, seconds: Int) {
  for _ in 0..seconds * ticks_per_second { world.tick() }
}

pub fn places_in(world: World, vessel: Size) -> List<(Size, Int)> {
  world.blood.lanes[vessel].cells.map(cell => (cell.id, cell.at))
}

pub fn some_place(edit rng: Rng, body: World) -> Vec2 {
  body.network.junctions[rng.below(body.network.junctions.size)].at
}

// ## A bench, with the orders that the page's tools would give

pub fn give(edit bench: Bench, order: Order) { expect bench.obey(order, whole_leaf) is none }

// Runs four ticks to a frame, with Cramps off, and returns the readings.
pub fn run_to(edit bench: Bench, seconds: Int) -> List<Reading> {
  var readings = List<Reading>()
  while bench.body.ticks < seconds * 60 { readings.append(bench.run(4.0 / 60.0, false)) }
  readings
}
