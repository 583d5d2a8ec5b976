// Where a bypass is sewn, and what it does to the blood and the tissue.
import random
import shading { vec2 }
import ../body/anatomy { Kind }
import ../body/course { distance_to_line }
import ../body/network { Site }
import ../fixtures { detour, shunt, within }
import ../helpers { mean_oxygen, pinch_at, richness_near, run }
import ../world { World }

test "an end of a bypass is sewn on the side of a clip where it was drawn, in any vessel" {
  set_time_limit(120s)
  kind = each(Kind.artery, :capillary, :vein, :lung, :lung_vein, :bypass)
  var unpinched = World(1), rng = random.new(1)
  unpinched.add_bypass(detour)
  vessels = unpinched.network.vessels
  long = unpinched.network.vessels_of([kind]).filter(k => vessels[k].course.piece_count() > 9)
  var tried = 0
  while tried < 8 {
    k = long[rng.below(long.size)]
    points = vessels[k].course.points
    clip = 3 + rng.below(points.size - 6)
    var body = copy unpinched
    pinch_at(edit body, points[clip], within(1))

    // Where vessels crowd together, a place may be taken for a neighbor's.
    (before, after) = (points[clip - 1], points[clip + 1])
    if [before, after].any(end => body.network.site_near(end, 1)?.vessel != k) { continue }
    if body.pinches() != [Site { vessel: k, point: clip }] { continue }

    aside = points[clip] + vessels[k].course.heading(clip).perpendicular() * 60
    body.add_bypass([before, aside, after])
    body.add_bypass([after, aside, before])
    expect body.network.vessels[vessels.size..].map(graft => (graft.inlet, graft.outlet))
      == [(vessels[k].inlet, vessels[k].outlet), (vessels[k].outlet, vessels[k].inlet)]
    tried += 1
  }
}

test "a bypass round a pinch keeps the tissue beyond it alive" {
  set_time_limit(120s)
  var pinched = World(1)
  pinch_at(edit pinched, vec2(-450, 20), within(10))
  var mended = copy pinched
  mended.add_bypass([vec2(-520, 10), vec2(-450, -70), vec2(-370, 25)])
  run(edit pinched, 40)
  run(edit mended, 40)
  expect richness_near(pinched, vec2(550, -300)) < 0.1
  expect richness_near(mended, vec2(550, -300)) > 0.4
}

test "a short bypass round a clip on the main artery gets the heart pumping again" {
  var world = World(1)
  pinch_at(edit world, vec2(-1012, 0), within(5))
  expect world.flow.rates[network.heart] == 0.0
  world.add_bypass([vec2(-1035, 0), vec2(-1012, -70), vec2(-985, 0)])
  expect world.flow.rates[network.heart] > 1000.0
}

test "a bypass from an artery to a vein sends blood back with its oxygen unspent" {
  var world = World(1)
  world.add_bypass(shunt)
  run(edit world, 10)
  expect mean_oxygen(world, :bypass) > 3.5
  expect world.flow.rates[world.flow.rates.size - 1] > world.flow.rates[network.heart] / 15.0
}

test "a bypass carries cells along its whole length and feeds tissue, whichever way it's drawn" {
  var world = World(1)
  world.add_bypass(each(shunt, shunt.reversed()))
  run(edit world, 5)
  last = world.network.vessels.size - 1
  (graft, file) = (world.network.vessels[last], world.blood.lanes[last])
  expect (F32(file.length) / 1000 - graft.course.length).abs() < 0.01

  // It's 2.385 cells wide, and each needs 4,200 nanometers.
  expect file.spacing == 1761
  expect file.cells.any(cell => cell.at < file.length / 10)
  expect file.cells.any(cell => cell.at > file.length * 9 / 10)
  inner = graft.course.points[1..graft.course.piece_count()]
  expect world.handovers.any(handover => {
    any k in 1..inner.size {
      distance_to_line(handover.from, inner[k - 1], inner[k]) < 0.001
    }
  })
}
