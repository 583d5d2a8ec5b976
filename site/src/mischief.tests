// The proofs are about a Circulation. These tests watch a whole world from outside while it's
// abused, in case the code round the proved part loses track of something.
import random { Rng }
import shading { Vec2 }
import ./body/anatomy
import ./life/tally { Tally }
import ./life/tissue { Stroke }
import ./world { World }

fn some_place(edit rng: Rng, body: World) -> Vec2 {
  body.network.junctions[rng.below(body.network.junctions.size)].at
}

fn meddle(edit rng: Rng, edit body: World) {
  (from, to) = (some_place(edit rng, body), some_place(edit rng, body))
  match rng.below(6) {
    0 => body.work(Stroke { from, to, radius: 200 })
    1 => body.rest(Stroke { from, to, radius: 200 })
    2 => body.add_bypass([from, to]) catch :too_many {}
    else => body.toggle_pinch(from, 30)
  }
}

fn files(body: World) -> List<List<Int>> {
  body.blood.lanes.map(file => file.cells.map(cell => Int(cell.id)))
}

fn is_in_same_order(before: [Int], after: [Int]) -> Bool {
  before == after or before.filter(id => after.has(id)) == after.filter(id => before.has(id))
}

fn expect_all_there(body: World) {
  expect files(body).flat_map(ids => ids).sorted() == List.filled_by(24_000, id => id)
  figures = Tally.of(body.blood)
  expect figures.loaded == figures.carried + figures.stored + figures.used
  expect body.flow.rates.all(rate => rate.is_finite())
}

test "whatever students do, each cell is there just once, and none passes another" {
  set_time_limit(5m)
  seed = each(1, 2, 3)
  var body = World(seed), rng = random.new(seed), before = files(body)
  capillaries = body.network.vessels_of([:capillary])
  for tick in 0..600 {
    if tick % 4 == 0 { meddle(edit rng, edit body) }
    body.tick()
    after = files(body)
    expect capillaries.all(k => is_in_same_order(before[k], after[k]))
    before = after
  }

  expect_all_there(body)
}

test "the rules survive the heart being shorted by every bypass there is" {
  set_time_limit(5m)
  var body = World(1)
  for _ in 0..24 { body.add_bypass([anatomy.heart_outlet, anatomy.heart_inlet]) }
  for _ in 0..600 { body.tick() }
  expect_all_there(body)
}
