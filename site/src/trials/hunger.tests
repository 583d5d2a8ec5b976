// Hungry tissue calls for blood, and gets it.
import shading { Vec2, vec2 }
import ../helpers { richness_near, run }
import ../life/tissue { Stroke }
import ../world { World, calls_for }

// The total flow in the capillaries within 120 micrometers.
fn flow_near(world: World, place: Vec2) -> F64 {
  var total = 0.0
  for k in world.network.vessels_of([:capillary]) {
    if world.network.vessels[k].course.nearest(place).1 < 120 { total += world.flow.rates[k].abs() }
  }

  total
}

test "working tissue fades and draws more blood, and blushes again after a rest" {
  set_time_limit(120s)
  var world = World(1)
  (here, far) = (vec2(-100, -400), vec2(600, 400))
  stroke = Stroke { from: here, to: here, radius: 200 }
  run(edit world, 15)
  (richness, supply) = (richness_near(world, here), flow_near(world, here))
  far_richness = richness_near(world, far)

  world.work(stroke)
  run(edit world, 15)
  expect richness_near(world, here) < richness * 0.6
  expect flow_near(world, here) > supply * 1.5
  expect (richness_near(world, far) - far_richness).abs() < 0.08

  world.rest(stroke)
  run(edit world, 15)
  expect richness_near(world, here) > richness * 0.85
}

test "a starved patch that no capillary touches still calls for blood" {
  world = World(1)
  patch = world.tissue.patch_at(vec2(860, -448)) else panic("it's in the tissue")
  expect calls_for(world, [patch]).has(1.0)
}

test "every patch is heard by a vessel that runs over it, or else the nearest, and by no other" {
  set_time_limit(120s)
  world = World(each(1, 2))
  suppliers = world.network.vessels_of([:artery, :capillary])
  vessels = world.network.vessels

  // Patches that are twelve squares apart can be starved together, and not be mistaken.
  var batches = List.filled(144, List<Size>())
  for k, square in world.tissue.squares {
    if square is some(patch) {
      batches[k / tissue.columns % 12 * 12 + k % tissue.columns % 12].push(patch)
    }
  }

  for starved in batches {
    calls = calls_for(world, starved)
    callers = suppliers.filter(k => calls[k] > 0.0)
    var explained = Set<Size>()
    for patch in starved {
      at = world.tissue.patches[patch].at
      nearest =
        suppliers.map(k => vessels[k].course.nearest(at).1).min() else panic("there are some")
      heard = callers.filter(k => vessels[k].course.nearest(at).1 <= max(nearest, 33))
      expect heard.size > 0
      for k in heard { explained.add(k) }
    }

    expect explained.size == calls.count(call => call > 0.0)
  }
}
