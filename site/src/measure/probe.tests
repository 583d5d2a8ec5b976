import shading { Vec2, vec2 }
import ../click/click
import ../fixtures { artery, upper, upper_middle, whole_leaf, within }
import ../helpers { pinch_at }

fn probe_at(body: World, place: Vec2) -> Probe {
  Probe(1, body.network.site_near(place, 10) else panic("there's a vessel"), body)
}

// Runs the body up to a time, and returns the probe's readings.
fn Probe.run_to(edit self, edit body: World, seconds: Int) -> List<Reading> {
  var readings = List<Reading>()
  while body.ticks < seconds * ticks_per_second {
    body.tick()
    if @watch(body, []) is some(taken) { readings.push(taken) }
  }

  readings
}

test "blood at 100 micrometers a second in a resting capillary is 4.536 picoliters a second" {
  expect "{mean_flow(100.0 * 60.0)}" == "4.536"
}

test "a flow that reverses is negative, and the arrow stays as it was" {
  set_time_limit(120s)
  var body = World(1)
  for _ in 0..150 { body.tick() }
  var probe = probe_at(body, vec2(193, -442))
  arrow = copy probe.arrow
  readings = probe.run_to(edit body, 7)
  expect readings.map(taken => (taken.second, taken.cells_out)) == [(4, 0), (5, 0), (6, 1), (7, 0)]
  for k, flow in [600, -620, -780, 460] { expect (readings[k].flow.units - flow).abs() <= 10 }
  expect arrow is not none and probe.arrow == arrow
}

test "a pinched vessel has no arrow until blood runs there" {
  var body = World(1)
  pinch_at(edit body, artery, within(10))
  var probe = probe_at(body, artery)
  expect probe.run_to(edit body, 1)[0].flow == 0 and probe.arrow is none
  pinch_at(edit body, artery, within(10))
  expect probe.run_to(edit body, 2)[0].flow > 400 and probe.arrow == :outlet
}

test "a vessel that only leads to pinches is still, and has no fork" {
  set_time_limit(120s)
  var body = World(1), probes = List<Probe>()
  for k, vessel in body.network.vessels {
    if k % 40 == 1 { probes.push(Probe(k, Site { vessel: k, point: 0 }, body)) }
  }

  for probe in probes {
    for mouth in copy mouths_at(body, probe.site.vessel, :outlet) {
      line = copy body.network.vessels[mouth.vessel].course
      is_open = body.calibers[mouth.vessel].pinch is none
      if mouth.vessel != probe.site.vessel and is_open {
        pinch_at(edit body, line.place_at(0.5), within(1))
      }
    }
  }

  probes.retain(probe => mouths_at(body, probe.site.vessel, :outlet).all(mouth => {
    (body.calibers[mouth.vessel].pinch is none) == (mouth.vessel == probe.site.vessel)
  }))

  // The rounding is there to be ignored.
  expect probes.count(probe => body.flow.rates[probe.site.vessel] != 0.0) > 3
  for _ in 0..60 {
    body.tick()
    for edit probe in probes {
      taken = probe.watch(body, []) else continue
      expect taken.flow == 0 and taken.fork_flow == 0 and taken.fork_cells == 0
    }
  }
}

test "a flow that rounds to nothing isn't minus zero" { expect "{mean_flow(-0.01)}" == "0.000" }

// Each cell's vessel and oxygen, by its id.
fn whereabouts(body: World) -> List<(Int, Int)> {
  var found = List.filled(24_000, (0, 0))
  for k, file in body.blood.lanes {
    for cell in file.cells { found[cell.id] = (k, cell.oxygen) }
  }

  found
}

// The junction that's feeding a vessel.
fn fork_of(body: World, vessel: Int) -> Int {
  if body.flow.rates[vessel] > 0.0 {
    body.network.vessels[vessel].inlet
  } else {
    body.network.vessels[vessel].outlet
  }
}

data Model {
  flow: F64 = 0.0,
  fork_flow: F64 = 0.0,
  cells_in: Int = 0,
  cells_out: Int = 0,
  oxygen_out: Int = 0,
  fork_cells: Int = 0,
}

// No cell gets through a capillary within a tick, so there a model can find them by looking.
test "in the lace, readings agree with a model that follows each cell by its id" {
  set_time_limit(120s)
  var body = World(each(1, 2)), probes = List<Probe>(), reversals = 0
  vessels = copy body.network.vessels
  for k in body.network.vessels_of([:capillary]) {
    mouths = End.all.flat_map(end => body.network.junctions[vessels[k].junction(end)].mouths)
    if mouths.all(mouth => vessels[mouth.vessel].kind == :capillary) {
      probes.push(Probe(k, Site { vessel: k, point: 0 }, body))
    }
  }

  for _ in 0..5 {
    var models = List.filled(vessels.size, Model {})
    for _ in 0..60 {
      (before, old_rates) = (whereabouts(body), copy body.flow.rates)
      body.tick()
      var departed = List.filled(body.network.junctions.size, 0)
      for id, (home, oxygen) in whereabouts(body) {
        if home == before[id].0 { continue }
        models[home].cells_in += 1
        models[before[id].0].cells_out += 1
        models[before[id].0].oxygen_out += oxygen
        departed[fork_of(body, home)] += 1
      }

      var outflows = List.filled(departed.size, 0.0)
      for k, rate in body.flow.rates { outflows[fork_of(body, k)] += rate.abs() }
      for edit probe in probes {
        k = probe.site.vessel
        if body.flow.rates[k] * old_rates[k] < 0.0 { reversals += 1 }
        edit model = models[k]
        model.flow += body.flow.rates[k] * 0.04536 / 60.0
        model.fork_flow += outflows[fork_of(body, k)] * 0.04536 / 60.0
        model.fork_cells += departed[fork_of(body, k)]

        taken = probe.watch(body, []) else continue
        expect (taken.cells_in, taken.cells_out, taken.oxygen_out, taken.fork_cells)
          == (model.cells_in, model.cells_out, model.oxygen_out, model.fork_cells)
        along = if probe.arrow is none {
          model.flow.abs()
        } else if probe.arrow == :inlet {
          -model.flow
        } else {
          model.flow
        }

        expect (F64(taken.flow.units) / 1000.0 - along).abs() < 0.005
        expect (F64(taken.fork_flow.units) / 1000.0 - model.fork_flow).abs() < 0.005
      }
    }
  }

  expect probes.size > 500 and reversals > 50
}

test "a fork's count is right as one of its branches is taken out" {
  var body = World(1)
  body.add_bypass(upper)
  fork = body.network.vessels[body.network.vessels.size - 1].inlet
  mouths = copy body.network.junctions[fork].mouths
  var probe = probe_at(body, vec2(-883, -6))
  expect fork_of(body, probe.site.vessel) == fork
  _ = probe.run_to(edit body, 2)

  before = mouths.map(mouth => body.blood.lanes[mouth.vessel].counts.entered_by(mouth.end))
  for _ in 0..30 {
    body.tick()
    _ = probe.watch(body, [])
  }

  click.remove_bypass(edit body, upper_middle, whole_leaf)
  [taken] = probe.run_to(edit body, 3) else panic("there's one reading")
  after = mouths.map(mouth => body.blood.lanes[mouth.vessel].counts.entered_by(mouth.end))
  expect after.last() != before.last() and taken.fork_cells == after.sum() - before.sum()
}
