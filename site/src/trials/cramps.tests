// Cramps, and what the brushes and the switch do to them.
import random
import shading { Vec2, smoothstep, vec2 }
import ../body/course { distance_to_line }
import ../helpers { in_first_cramp, run }
import ../life/tissue { Stroke }
import ../world { World, take_cramps_turn, ticks_per_second }

fn working_count(world: World) -> Int { world.tissue.patches.count(patch => patch.effort() > 0) }

test "a cramp works a part of the tissue, and passes or can be switched off" {
  var world = World(1)
  world.allow_cramps(true)
  run(edit world, 8)
  expect 150 < world.tissue.patches.count(patch => patch.effort() > 0) < 400
  expect tissue.cramp_at(22.0) is none and tissue.cramp_at(34.0) != tissue.cramp_at(8.0)
  world.allow_cramps(false)
  run(edit world, 1)
  expect world.tissue.patches.all(patch => patch.effort() == 0)
}

test "Rest over the whole leaf ends a cramp for good, and the next one comes as usual" {
  set_time_limit(120s)
  var world = in_first_cramp()
  is_switched = each(false, true)
  expect working_count(world) == 267
  world.rest(Stroke { from: vec2(0, 0), to: vec2(0, 0), radius: 3000 })
  while world.ticks <= 29 * ticks_per_second {
    expect working_count(world) == 0
    world.allow_cramps(not (is_switched and 10.0 <= world.seconds() < 11.0))
    world.tick()
  }

  run(edit world, 5)
  expect working_count(world) == 275
}

test "a dab of Rest frees just the patches that it crosses, and Work can still work them" {
  set_time_limit(120s)
  var dabbed = in_first_cramp()
  var undabbed = copy dabbed
  place = (tissue.cramp_at(8.0) else panic("there's a cramp")).from
  dab = Stroke { from: place, to: place, radius: 80 }
  dabbed.rest(dab)
  run(edit dabbed, 4)
  run(edit undabbed, 4)
  expect 0 < working_count(dabbed) < working_count(undabbed)
  for k, patch in dabbed.tissue.patches {
    is_crossed = (patch.at - place).length() < 80
    expect patch.effort() == if is_crossed { 0 } else { undabbed.tissue.patches[k].effort() }
  }

  dabbed.work(dab)
  run(edit dabbed, 1)
  expect working_count(dabbed) == working_count(undabbed)
}

// How hard a stroke of Work, or a cramp of that shape, makes the tissue at a place work.
fn strength(stroke: Stroke, place: Vec2) -> F32 {
  smoothstep(stroke.radius, stroke.radius * 0.7, distance_to_line(place, stroke.from, stroke.to))
}

// A plain model of one patch. Cramps are numbered from 0, and there's one in each 26 seconds.
data ModelPatch { at: Vec2, worked: F32 = 0, seized: F32 = 0, freed_from: Int? = none }

test "each patch works as a plain model says, through any mix of brushes, cramps and switching" {
  set_time_limit(120s)
  var world = World(1), rng = random.new(each(1, 2, 3)), has_cramps = false, seized_again = 0
  var model = world.tissue.patches.map(patch => ModelPatch { at: patch.at })
  for second in 0..300 {
    if rng.below(4) == 0 { has_cramps = not has_cramps }
    world.allow_cramps(has_cramps)

    // Only the cramps' turn is taken, since a few minutes of blood would be slow.
    take_cramps_turn(edit world, second)
    (cramp, number) = (tissue.cramp_at(world.seconds()), second / 26)
    for edit patch in model {
      patch.seized = 0
      if has_cramps and patch.freed_from != number and cramp is some(shape) {
        patch.seized = strength(shape, patch.at)
      }
    }

    seized_again += model.count(patch => patch.seized > 0 and patch.freed_from is not none)
    expect world.tissue.patches.map(patch => patch.effort())
      == model.map(patch => max(patch.worked, patch.seized))

    (from, to) = (model[rng.below(model.size)].at, model[rng.below(model.size)].at)
    stroke = Stroke { from, to, radius: F32(24 + rng.below(200)) }
    if rng.below(4) == 0 {
      world.work(stroke)
      for edit patch in model { patch.worked = max(patch.worked, strength(stroke, patch.at)) }
    } else {
      world.rest(stroke)
      for edit patch in model {
        if distance_to_line(patch.at, from, to) >= stroke.radius { continue }
        if patch.seized > 0 { patch.freed_from = number }
        (patch.worked, patch.seized) = (0, 0)
      }
    }

    expect world.tissue.patches.map(patch => patch.effort())
      == model.map(patch => max(patch.worked, patch.seized))
  }

  expect seized_again > 0
}
