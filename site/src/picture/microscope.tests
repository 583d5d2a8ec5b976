import ../click/click
import ../fixtures { dark, detour, detour_middle, in_heart, whole_leaf }
import ../life/tissue { Stroke }

test "the microscope stays on one cell, all the way round the body" {
  set_time_limit(120s)
  var body = World(1)
  var lens = Microscope(body), kinds = Set<Kind>()
  expect not lens.aim(body, dark, 20)
  expect lens.aim(body, vec2(-900, 830), 20)
  expect (lens.subject.at - vec2(-900, 830)).length() < 15
  id = lens.subject.id
  for _ in 0..20 * 60 {
    before = lens.subject.at
    body.tick()
    lens.track(body, 1.0 / 60.0)
    kinds.add(lens.subject.kind)
    expect lens.subject.id == id and (lens.subject.at - before).length() < 80
    expect (lens.subject.at - lens.center).length() < lens.camera().size.x / 4
  }

  expect kinds.map(kind => kind) == [:vein, :lung, :lung_vein, :heart, :artery, :capillary]
}

test "a cell in the heart can be followed" {
  body = World(1)
  var lens = Microscope(body)
  expect lens.aim(body, in_heart, 2)
  expect lens.subject.kind == :heart
}

test "a click on any cell that shows follows the cell that's drawn there, at any zoom" {
  set_time_limit(120s)
  var body = World(1)
  body.work(Stroke { from: vec2(-600, 0), to: vec2(0, 0), radius: 500 })
  body.add_bypass([vec2(-800, -450), vec2(-650, 130)])
  for _ in 0..10 * 60 { body.tick() }

  var lens = Microscope(body), hidden = 0
  reach = each(F32(1), 50)
  for vessel, file in body.blood.lanes {
    for cell in file.cells.filter(cell => cell.id % 23 == 0) {
      seen = sighting(body, vessel, cell)
      expect lens.aim(body, seen.at, reach)
      if is_hidden(body, seen) { hidden += 1 } else { expect lens.subject.at == seen.at }
    }
  }

  expect hidden < 24_000 / 23 / 10
}

test "when its cell's bypass is taken out, the microscope turns to the nearest cell that's drawn" {
  var body = World(1)
  body.add_bypass(detour)
  for _ in 0..5 * 60 { body.tick() }
  var lens = Microscope(body)
  expect lens.aim(body, detour_middle, whole_leaf.reach) and lens.subject.kind == :bypass

  click.remove_bypass(edit body, detour_middle, whole_leaf)
  lens.track(body, 1.0 / 60.0)
  expect lens.subject.kind == :vein and (lens.subject.at - detour_middle).length() < 200
  expect (lens.subject.at - lens.center).length() < lens.camera().size.x / 4
  expect not lens.aim(body, detour_middle, whole_leaf.reach)
}

test "a click in an artery never follows a cell in a capillary that the artery hides" {
  body = World(1)
  var lens = Microscope(body), hidden = 0
  arteries = body.network.vessels_of([:artery]).filter(k => body.network.vessels[k].radius > 20)
  for vessel in body.network.vessels_of([:capillary]) {
    for seen in sightings(body, vessel, body.blood.lanes[vessel].cells) {
      if not arteries.any(k => body.network.vessels[k].clearance(seen.at).1 < -10) { continue }
      expect lens.aim(body, seen.at, 1.3) and lens.subject.kind == :artery
      hidden += 1
    }
  }

  expect hidden > 20
}
