// The proofs are about each move. These tests watch a whole world from outside while it's abused,
// in case the moves add up to something that no claim rules out.
import random { Rng }
import shading { Vec2 }
import ../body/anatomy
import ../click/click
import ../fixtures { whole_leaf, within }
import ../helpers { pinch_at, some_place, still_to_come }
import ../life/tally { Tally }
import ../life/tissue { Stroke }
import ../world { World }

fn meddle(edit rng: Rng, edit body: World) {
  (from, to) = (some_place(edit rng, body), some_place(edit rng, body))
  match rng.below(6) {
    0 => body.work(Stroke { from, to, radius: 200 })
    1 => body.rest(Stroke { from, to, radius: 200 })
    2 if from == to => expect body.add_bypass([from, to]) fails _
    2 => body.add_bypass([from, to]) catch :too_many {}
    else => pinch_at(edit body, from, within(30))
  }
}

fn files(body: World) -> List<List<Int>> {
  body.blood.lanes.map(file => file.cells.map(cell => Int(cell.id)))
}

fn is_in_same_order(before: [Int], after: [Int]) -> Bool {
  before == after or before.filter(id => after.has(id)) == after.filter(id => before.has(id))
}

// Whether a file has only lost cells from its end, and gained others at its start.
fn is_first_in_first_out(before: [Int], after: [Int]) -> Bool {
  newcomers = after.count(id => not before.has(id))
  after[newcomers..] == before[..after.size - newcomers]
}

fn went_with_blood(before: [Int], after: [Int], rate: F64) -> Bool {
  if before == after { return true }
  if rate > 0.0 { return is_first_in_first_out(before, after) }
  rate < 0.0 and is_first_in_first_out(before.reversed(), after.reversed())
}

// Whether as much blood leaves each junction as arrives, the heart's two included.
fn is_balanced(body: World) -> Bool {
  var gains = List.filled(body.network.junctions.size, 0.0)
  for k, vessel in body.network.vessels {
    gains[vessel.inlet] -= body.flow.rates[k]
    gains[vessel.outlet] += body.flow.rates[k]
  }

  gains.all(gain => gain.abs() < 1e-5)
}

fn expect_all_there(body: World) {
  expect files(body).flat_map(ids => ids).sorted() == List.filled_by(24_000, id => id)
  figures = Tally.of(body.blood)
  expect figures.loaded == figures.carried + figures.stored + figures.used
  expect body.flow.rates.all(rate => rate.is_finite())
}

test "whatever students do, each cell is there just once, and none passes another" {
  set_time_limit(5m)
  seed = each(1, 2, 3)
  var body = World(seed), rng = random.new(seed), before = files(body)
  capillaries = body.network.vessels_of([:capillary])
  for tick in 0..600 {
    if tick % 4 == 0 { meddle(edit rng, edit body) }
    body.tick()
    after = files(body)
    expect capillaries.all(k => is_in_same_order(before[k], after[k]))
    expect capillaries.all(k => went_with_blood(before[k], after[k], body.flow.rates[k]))
    expect body.pinches().all(site => after[site.vessel] == before[site.vessel])
    expect is_balanced(body)
    before = after
  }

  expect_all_there(body)
}

test "the rules survive the heart being shorted by every bypass there is" {
  set_time_limit(5m)
  var body = World(1)
  ends: List<Vec2> = [anatomy.heart_outlet, anatomy.heart_inlet]
  trail = each(ends, ends.reversed())
  for _ in 0..24 { body.add_bypass(trail) }
  for _ in 0..600 { body.tick() }
  expect is_balanced(body)
  expect_all_there(body)
}

test "as bypasses come and go, no cell is lost or enters one that's out, and the rest stay put" {
  set_time_limit(5m)
  seed = each(1, 2, 3)
  var body = World(seed), rng = random.new(seed), given_back = 0
  own = copy body.network.vessels
  for tick in 0..900 {
    if tick % 8 == 0 { meddle(edit rng, edit body) }
    bypasses = body.network.vessels_of([:bypass])
    if tick % 60 == 59 and not bypasses.is_empty() {
      place = copy body.network.vessels[bypasses[rng.below(bypasses.size)]].course.place_at(0.5)
      if rng.below(2) == 0 { pinch_at(edit body, place, within(1)) }
      earlier = copy body
      click.remove_bypass(edit body, place, whole_leaf)
      [gone] = bypasses.filter(k => body.network.vessels[k].is_out) else panic("just one goes")
      expect body.blood == earlier.blood
      expect body.pinches() == earlier.pinches().filter(site => site.vessel != gone)
      expect every k, vessel in earlier.network.vessels {
        k == gone or body.network.vessels[k] == vessel
      }
    }

    before = files(body)
    body.tick()
    after = files(body)
    expect body.pinches().all(site => after[site.vessel] == before[site.vessel])
    for k in body.network.taken_out {
      expect after[k].all(id => before[k].has(id))
      expect went_with_blood(before[k], after[k], body.flow.rates[k])
      given_back += before[k].size - after[k].size
    }

    drawn =
      body.network.vessels_of([:capillary, :lung, :artery, :vein, :lung_vein, :heart, :bypass])
    expect still_to_come(body) == 24_000 - drawn.sum(k => after[k].size)

    // It takes no blood from either junction, so each still balances without it.
    for junction in body.network.junctions {
      var gain = 0.0
      for mouth in junction.mouths { gain += body.flow.into(mouth) }
      expect gain.abs() < 1e-5
    }
  }

  expect given_back > 50 and body.network.vessels[..own.size] == own
  expect_all_there(body)
}
