import shading
import ../rules/lane { Oxygen }
import ./helpers { drain, long_branch, one_fork }
import ./traffic

// Leaves one cell for a minute, 150 micrometers along a vessel.
fn after_a_minute(flesh: Tissue, index: Size, oxygen: Oxygen) -> Circulation {
  body = one_fork()
  var file = traffic.empty_lane(body.vessels[index])
  file.enter(:inlet, 0, oxygen, 150_000)
  var blood = Circulation([file], flesh.patches.size)
  wall = Wall(body.vessels[index], flesh)
  for luck in 0..600 { wall.exchange(edit blood, 0, 0.1, luck) }
  blood
}

test "a cell fills up in a lung" {
  blood = after_a_minute(Tissue(), drain, 0)
  expect blood.lanes[0].cells[0].oxygen == 4
}

test "a cell in a capillary feeds the patch beside it, and no other" {
  flesh = Tissue()
  blood = after_a_minute(flesh, long_branch, 4)
  expect blood.lanes[0].cells[0].oxygen == 2
  expect blood.stores.find(60_000) == flesh.patch_at(shading.vec2(150, 200))
}
