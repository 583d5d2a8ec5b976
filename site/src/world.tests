import random
import shading { Vec2, smoothstep, vec2 }
import ./body/anatomy { Kind }
import ./body/course { distance_to_line }
import ./fixtures { artery, dark, detour, shunt, slow_branch, upper, whole_leaf }
import ./helpers { places_in, run }

test "flows waver, and some capillaries carry almost no cells" {
  set_time_limit(120s)
  var world = World(1)
  run(edit world, 20)
  before = copy world.flow.rates
  run(edit world, 5)
  (after, all) = (world.flow.rates, world.network.vessels_of([:capillary]))
  expect all.count(k => (after[k] / before[k] - 1.0).abs() > 0.2) > all.size / 4
  expect all.count(k => after[k] * before[k] < 0.0) > 20
  expect all.size / 30 < all.count(k => world.blood.lanes[k].cells.is_empty()) < all.size / 4
  expect all.count(k => flow.crowding(world.blood.lanes[k]) > 0.95) < all.size / 10
}

fn World.mean_oxygen(self, kind: Kind) -> F64 {
  var cells = 0, units = 0
  for k, file in @blood.lanes {
    if @network.vessels[k].kind != kind { continue }
    cells += file.cells.size
    units += file.cells.sum(cell => cell.oxygen)
  }

  F64(units) / F64(cells)
}

test "at rest, blood leaves the heart full, comes back half spent, and feeds most of the tissue" {
  set_time_limit(120s)
  var world = World(each(1, 2))
  run(edit world, 30)
  expect world.mean_oxygen(:heart) > 3.9
  expect 1.8 < world.mean_oxygen(:vein) < 2.6
  expect world.blood.stores.count(store => tissue.hunger(store) > 0.5) < world.blood.stores.size / 6
}

// The mean richness of the patches within 120 micrometers.
fn World.richness_near(self, place: Vec2) -> F32 {
  var total: F32 = 0, count: F32 = 0
  for k, patch in @tissue.patches {
    if (patch.at - place).length() > 120 { continue }
    total += tissue.richness(@blood.stores[k])
    count += 1
  }

  total / count
}

// The total flow in the capillaries within 120 micrometers.
fn World.flow_near(self, place: Vec2) -> F64 {
  var total = 0.0
  for k in @network.vessels_of([:capillary]) {
    if @network.vessels[k].course.nearest(place).1 < 120 { total += @flow.rates[k].abs() }
  }

  total
}

test "working tissue fades and draws more blood, and blushes again after a rest" {
  set_time_limit(120s)
  var world = World(1)
  (here, far) = (vec2(-100, -400), vec2(600, 400))
  stroke = Stroke { from: here, to: here, radius: 200 }
  run(edit world, 15)
  (richness, supply) = (world.richness_near(here), world.flow_near(here))
  far_richness = world.richness_near(far)

  world.work(stroke)
  run(edit world, 15)
  expect world.richness_near(here) < richness * 0.6
  expect world.flow_near(here) > supply * 1.5
  expect (world.richness_near(far) - far_richness).abs() < 0.08

  world.rest(stroke)
  run(edit world, 15)
  expect world.richness_near(here) > richness * 0.85
}

// The calls that are made at once, if just these patches are starved.
fn World.calls_for(self, starved: [Size]) -> List<F64> {
  var world = copy self
  for patch in starved { world.blood.burn(patch, circulation.full_store) }
  world.answer_hunger()
  world.calibers.map(state => state.call)
}

test "a starved patch that no capillary touches still calls for blood" {
  world = World(1)
  patch = world.tissue.patch_at(vec2(860, -448)) else panic("it's in the tissue")
  expect world.calls_for([patch]).has(1.0)
}

test "every patch is heard by a vessel that runs over it, or else the nearest, and by no other" {
  set_time_limit(120s)
  world = World(each(1, 2))
  suppliers = world.network.vessels_of([:artery, :capillary])
  vessels = world.network.vessels

  // Patches that are twelve squares apart can be starved together, and not be mistaken.
  var batches = List.filled(144, List<Size>())
  for k, square in world.tissue.squares {
    if square is some(patch) {
      batches[k / tissue.columns % 12 * 12 + k % tissue.columns % 12].push(patch)
    }
  }

  for starved in batches {
    calls = world.calls_for(starved)
    callers = suppliers.filter(k => calls[k] > 0.0)
    var explained = Set<Size>()
    for patch in starved {
      at = world.tissue.patches[patch].at
      nearest =
        suppliers.map(k => vessels[k].course.nearest(at).1).min() else panic("there are some")
      heard = callers.filter(k => vessels[k].course.nearest(at).1 <= max(nearest, 33))
      expect heard.size > 0
      for k in heard { explained.add(k) }
    }

    expect explained.size == calls.count(call => call > 0.0)
  }
}

test "a pinch stops every kind of vessel, until it's let go" {
  kind = each(Kind.artery, :capillary, :vein, :lung, :lung_vein, :bypass)
  var world = World(1)
  world.add_bypass(shunt)
  run(edit world, 1)
  busiest = world.network.vessels_of([kind]).max_by(k => world.flow.rates[k].abs())
    else panic("there's one of each kind")
  line = world.network.vessels[busiest].course
  (place, before) = (line.points[line.index_at(0.5)], places_in(world, busiest))
  world.toggle_pinch(place, 10)
  expect world.pinches().map(site => site.vessel) == [busiest]
  for _ in 0..30 {
    expect world.flow.rates[busiest] == 0.0
    world.tick()
    expect places_in(world, busiest) == before
  }

  world.toggle_pinch(place, 10)
  expect world.pinches().is_empty() and world.flow.rates[busiest] != 0.0
  run(edit world, 1)
  expect places_in(world, busiest) != before
}

test "pinching the main artery starves the tissue, and blood rushes back when it's let go" {
  set_time_limit(120s)
  var world = World(1)
  run(edit world, 5)
  output = world.flow.rates[network.heart]
  world.toggle_pinch(artery, 10)

  // The stranded cells go on feeding the tissue for about half a minute.
  run(edit world, 45)
  expect world.flow.rates[network.heart] == 0.0
  expect world.richness_near(vec2(0, 400)) < 0.05

  world.toggle_pinch(artery, 10)
  run(edit world, 1)
  expect world.flow.rates[network.heart] > output * 1.5
  run(edit world, 25)
  expect world.richness_near(vec2(0, 400)) > 0.45
  expect (world.flow.rates[network.heart] / output - 1.0).abs() < 0.15
}

test "a bypass round a pinch keeps the tissue beyond it alive" {
  set_time_limit(120s)
  var pinched = World(1)
  pinched.toggle_pinch(vec2(-450, 20), 10)
  var mended = copy pinched
  mended.add_bypass([vec2(-520, 10), vec2(-450, -70), vec2(-370, 25)])
  run(edit pinched, 40)
  run(edit mended, 40)
  expect pinched.richness_near(vec2(550, -300)) < 0.1
  expect mended.richness_near(vec2(550, -300)) > 0.4
}

test "a short bypass round a clip on the main artery gets the heart pumping again" {
  var world = World(1)
  world.toggle_pinch(vec2(-1012, 0), 5)
  expect world.flow.rates[network.heart] == 0.0
  world.add_bypass([vec2(-1035, 0), vec2(-1012, -70), vec2(-985, 0)])
  expect world.flow.rates[network.heart] > 1000.0
}

test "a bypass from an artery to a vein sends blood back with its oxygen unspent" {
  var world = World(1)
  world.add_bypass(shunt)
  run(edit world, 10)
  expect world.mean_oxygen(:bypass) > 3.5
  expect world.flow.rates[world.flow.rates.size - 1] > world.flow.rates[network.heart] / 15.0
}

test "a bypass carries cells along its whole length and feeds tissue, whichever way it's drawn" {
  var world = World(1)
  world.add_bypass(each(shunt, shunt.reversed()))
  run(edit world, 5)
  last = world.network.vessels.size - 1
  (graft, file) = (world.network.vessels[last], world.blood.lanes[last])
  expect (F32(file.length) / 1000 - graft.course.length).abs() < 0.01

  // It's 2.385 cells wide, and each needs 4,200 nanometers.
  expect file.spacing == 1761
  expect file.cells.any(cell => cell.at < file.length / 10)
  expect file.cells.any(cell => cell.at > file.length * 9 / 10)
  inner = graft.course.points[1..graft.course.piece_count()]
  expect world.handovers.any(handover => {
    any k in 1..inner.size {
      distance_to_line(handover.from, inner[k - 1], inner[k]) < 0.001
    }
  })
}

test "each vessel's flow answers to its own width and crowding" {
  var world = World(1)
  world.add_bypass(shunt)
  world.work(Stroke { from: vec2(0, 0), to: vec2(300, 0), radius: 200 })
  run(edit world, 5)
  before = copy world
  world.tick()
  for k, vessel in world.network.vessels {
    if k == network.heart { continue }
    drop = world.flow.pressures[vessel.inlet] - world.flow.pressures[vessel.outlet]
    thickness = flow.viscosity(flow.crowding(before.blood.lanes[k]))
    rate = 26_000.0 * drop * vessel.conductance() * before.calibers[k].width.powi(4) / thickness
    expect (world.flow.rates[k] - rate).abs() < 1e-6
  }
}

test "a unit only ever goes to a patch that's beside its vessel" {
  var world = World(1)
  world.add_bypass(detour)
  run(edit world, 5)
  expect world.handovers.size > 1000
  for handover in world.handovers {
    expect (world.tissue.patches[handover.patch].at - handover.from).length() < 33
  }
}

test "there's a handover to show for each unit that the tissue gains, until it's old" {
  var world = World(1)
  before = world.blood.stores.sum()
  for _ in 0..30 { world.tick() }
  expect world.handovers.size * 10_000 == world.blood.stores.sum() + world.blood.used - before
  run(edit world, 2)
  expect world.handovers.all(handover => handover.tick >= 90)
}

test "a cramp works a part of the tissue, and passes or can be switched off" {
  var world = World(1)
  world.allow_cramps(true)
  run(edit world, 8)
  expect 150 < world.tissue.patches.count(patch => patch.effort() > 0) < 400
  expect tissue.cramp_at(22.0) is none and tissue.cramp_at(34.0) != tissue.cramp_at(8.0)
  world.allow_cramps(false)
  run(edit world, 1)
  expect world.tissue.patches.all(patch => patch.effort() == 0)
}

fn World.working_count(self) -> Int { @tissue.patches.count(patch => patch.effort() > 0) }

fn in_first_cramp() -> World {
  var world = World(1)
  world.allow_cramps(true)
  run(edit world, 8)
  world
}

test "Rest over the whole leaf ends a cramp for good, and the next one comes as usual" {
  set_time_limit(120s)
  var world = in_first_cramp()
  is_switched = each(false, true)
  expect world.working_count() == 267
  world.rest(Stroke { from: vec2(0, 0), to: vec2(0, 0), radius: 3000 })
  while world.ticks <= 29 * ticks_per_second {
    expect world.working_count() == 0
    world.allow_cramps(not (is_switched and 10.0 <= world.seconds() < 11.0))
    world.tick()
  }

  run(edit world, 5)
  expect world.working_count() == 275
}

test "a dab of Rest frees just the patches that it crosses, and Work can still work them" {
  set_time_limit(120s)
  var dabbed = in_first_cramp()
  var undabbed = copy dabbed
  place = (tissue.cramp_at(8.0) else panic("there's a cramp")).from
  dab = Stroke { from: place, to: place, radius: 80 }
  dabbed.rest(dab)
  run(edit dabbed, 4)
  run(edit undabbed, 4)
  expect 0 < dabbed.working_count() < undabbed.working_count()
  for k, patch in dabbed.tissue.patches {
    is_crossed = (patch.at - place).length() < 80
    expect patch.effort() == if is_crossed { 0 } else { undabbed.tissue.patches[k].effort() }
  }

  dabbed.work(dab)
  run(edit dabbed, 1)
  expect dabbed.working_count() == undabbed.working_count()
}

// How hard a stroke of Work, or a cramp of that shape, makes the tissue at a place work.
fn strength(stroke: Stroke, place: Vec2) -> F32 {
  smoothstep(stroke.radius, stroke.radius * 0.7, distance_to_line(place, stroke.from, stroke.to))
}

// A plain model of one patch. Cramps are numbered from 0, and there's one in each 26 seconds.
data ModelPatch { at: Vec2, worked: F32 = 0, seized: F32 = 0, freed_from: Int? = none }

test "each patch works as a plain model says, through any mix of brushes, cramps and switching" {
  set_time_limit(120s)
  var world = World(1), rng = random.new(each(1, 2, 3)), has_cramps = false, seized_again = 0
  var model = world.tissue.patches.map(patch => ModelPatch { at: patch.at })
  for second in 0..300 {
    if rng.below(4) == 0 { has_cramps = not has_cramps }
    world.allow_cramps(has_cramps)

    // Only the cramps' turn is taken, since a few minutes of blood would be slow.
    world.ticks = second * ticks_per_second
    world.take_turn(1)
    (cramp, number) = (tissue.cramp_at(world.seconds()), second / 26)
    for edit patch in model {
      patch.seized = 0
      if has_cramps and patch.freed_from != number and cramp is some(shape) {
        patch.seized = strength(shape, patch.at)
      }
    }

    seized_again += model.count(patch => patch.seized > 0 and patch.freed_from is not none)
    expect world.tissue.patches.map(patch => patch.effort())
      == model.map(patch => max(patch.worked, patch.seized))

    (from, to) = (model[rng.below(model.size)].at, model[rng.below(model.size)].at)
    stroke = Stroke { from, to, radius: F32(24 + rng.below(200)) }
    if rng.below(4) == 0 {
      world.work(stroke)
      for edit patch in model { patch.worked = max(patch.worked, strength(stroke, patch.at)) }
    } else {
      world.rest(stroke)
      for edit patch in model {
        if distance_to_line(patch.at, from, to) >= stroke.radius { continue }
        if patch.seized > 0 { patch.freed_from = number }
        (patch.worked, patch.seized) = (0, 0)
      }
    }

    expect world.tissue.patches.map(patch => patch.effort())
      == model.map(patch => max(patch.worked, patch.seized))
  }

  expect seized_again > 0
}

test "a pinch, a bypass and Work are a student's work, but a cramp and what's undone aren't" {
  set_time_limit(120s)
  var world = in_first_cramp()
  expect not world.has_student_work()
  for has_work in [true, false] {
    world.toggle_pinch(vec2(-450, 20), 10)
    expect world.has_student_work() == has_work
  }

  // This is in the cramp, where Work makes no difference that shows.
  place = (tissue.cramp_at(8.0) else panic("there's a cramp")).from
  dab = Stroke { from: place, to: place, radius: 80 }
  world.work(dab)
  world.rest(Stroke { ..dab, radius: 70 })
  expect world.has_student_work()
  world.rest(dab)
  expect not world.has_student_work()

  expect world.add_bypass([vec2(0, 0), dark]) fails _
  expect not world.has_student_work()
  world.add_bypass(shunt)
  expect world.has_student_work()
}

test "no tool moves a cell or changes the ledger" {
  var world = World(1)
  run(edit world, 1)
  before = copy world.blood
  stroke = Stroke { from: vec2(0, 0), to: vec2(300, 0), radius: 200 }
  world.work(stroke)
  world.rest(stroke)
  world.allow_cramps(true)
  world.toggle_pinch(vec2(-450, 20), 10)
  world.add_bypass(shunt)

  after = world.blood
  expect before.used > 0
  expect (after.loaded, after.used, after.stores) == (before.loaded, before.used, before.stores)
  expect after.lanes[..before.lanes.size] == before.lanes
  expect after.lanes[before.lanes.size..].map(file => file.cells.size) == [0]
}

test "after bypasses that were taken out at once, a hungry body runs as one that never had them" {
  set_time_limit(120s)
  var world = World(1)
  world.work(Stroke { from: vec2(0, -400), to: vec2(300, -400), radius: 200 })
  run(edit world, 8)
  var twin = copy world

  // One way round or the other, this would carry a call from the hungry tissue to the fed.
  ends: List<Vec2> = [vec2(100, 400), vec2(100, -400)]
  for trail in [ends, ends.reversed()] {
    world.add_bypass(trail)
    world.remove_bypass(vec2(100, 0), whole_leaf)
  }

  run(edit world, 5)
  run(edit twin, 5)
  count = twin.network.vessels.size
  expect world.flow.rates == twin.flow.rates + [0.0, 0.0]
  expect world.calibers[..count] == twin.calibers and world.blood.stores == twin.blood.stores
  expect world.blood.lanes[..count] == twin.blood.lanes
  expect world.network.junctions == twin.network.junctions
  expect world.network.solver.pressures(List.filled(count + 2, 1.0))
    == twin.network.solver.pressures(List.filled(count, 1.0))
}

// A body whose one bypass has run for ten seconds, and the middle of that.
fn with_full_bypass(trail: [Vec2]) -> (World, Vec2) {
  var world = World(1)
  world.add_bypass(trail)
  run(edit world, 10)
  middle = copy world.network.vessels[world.network.vessels.size - 1].course.place_at(0.5)
  (world, middle)
}

test "a bypass that's out takes in nothing, and gives back all of its cells, oxygen and all" {
  set_time_limit(120s)
  in_lace: List<Vec2> = [slow_branch, vec2(420, 330)]
  (trail, seconds) = each((upper, 1), (upper.reversed(), 1), (in_lace, 12))
  var (world, middle) = with_full_bypass(trail)
  (graft, before) = (world.network.vessels.size - 1, copy world.blood)
  world.remove_bypass(middle, whole_leaf)
  expect world.blood == before

  run(edit world, seconds)
  (was, now) = (before.lanes[graft], world.blood.lanes[graft])
  expect was.cells.size > 20 and now.cells.is_empty()
  expect now.counts.entered() == was.counts.entered()
  expect now.counts.oxygen_left - was.counts.oxygen_left == was.cells.sum(cell => cell.oxygen)
  expect world.flow.rates[graft] == 0.0
}

test "the cells of a bypass that's out wait while both its ends are still, and leave by either" {
  set_time_limit(120s)
  var (world, middle) = with_full_bypass(each(upper, upper.reversed()))
  graft = world.network.vessels.size - 1
  for place in [middle, artery] { world.toggle_pinch(place, 10) }
  before = places_in(world, graft)
  world.remove_bypass(middle, whole_leaf)
  run(edit world, 2)
  expect before.size > 100 and places_in(world, graft) == before

  // Blood now goes round the artery's end of it, which stays still, and gets to the vein's.
  world.toggle_pinch(vec2(-883, -6), 10)
  world.add_bypass([vec2(-1035, 0), vec2(-900, 150), vec2(-700, 0)])
  run(edit world, 5)
  expect places_in(world, graft).is_empty()
}
