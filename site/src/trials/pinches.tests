// What a pinch does to the blood and the tissue.
import shading { vec2 }
import ../body/anatomy { Kind }
import ../body/network
import ../fixtures { artery, shunt, within }
import ../helpers { pinch_at, places_in, richness_near, run }
import ../world { World }

test "a pinch stops every kind of vessel, until it's let go" {
  kind = each(Kind.artery, :capillary, :vein, :lung, :lung_vein, :bypass)
  var world = World(1)
  world.add_bypass(shunt)
  run(edit world, 1)
  busiest = world.network.vessels_of([kind]).max_by(k => world.flow.rates[k].abs())
    else panic("there's one of each kind")
  line = world.network.vessels[busiest].course
  (place, before) = (line.points[line.index_at(0.5)], places_in(world, busiest))
  pinch_at(edit world, place, within(10))
  expect world.pinches().map(site => site.vessel) == [busiest]
  for _ in 0..30 {
    expect world.flow.rates[busiest] == 0.0
    world.tick()
    expect places_in(world, busiest) == before
  }

  pinch_at(edit world, place, within(10))
  expect world.pinches().is_empty() and world.flow.rates[busiest] != 0.0
  run(edit world, 1)
  expect places_in(world, busiest) != before
}

test "pinching the main artery starves the tissue, and blood rushes back when it's let go" {
  set_time_limit(120s)
  var world = World(1)
  run(edit world, 5)
  output = world.flow.rates[network.heart]
  pinch_at(edit world, artery, within(10))

  // The stranded cells go on feeding the tissue for about half a minute.
  run(edit world, 45)
  expect world.flow.rates[network.heart] == 0.0
  expect richness_near(world, vec2(0, 400)) < 0.05

  pinch_at(edit world, artery, within(10))
  run(edit world, 1)
  expect world.flow.rates[network.heart] > output * 1.5
  run(edit world, 25)
  expect richness_near(world, vec2(0, 400)) > 0.45
  expect (world.flow.rates[network.heart] / output - 1.0).abs() < 0.15
}
