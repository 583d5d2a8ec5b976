import shading
import ../rules/lane { Oxygen }
import ./helpers { drain, long_branch, one_fork }
import ./traffic

// Leaves one cell for a minute, 150 micrometers along a vessel.
fn after_a_minute(flesh: Tissue, index: Size, oxygen: Oxygen) -> Circulation {
  body = one_fork()
  var lanes = body.vessels.map(traffic.empty_lane), handovers = List<Handover>()
  lanes[index].enter(:inlet, 0, oxygen, 150_000)
  var blood = Circulation(lanes, flesh.patches.size)
  wall = Wall(body, index, flesh)
  for tick in 0..600 { wall.exchange(edit blood, edit handovers, 0.1, tick) }
  blood
}

test "a cell fills up in a lung" {
  blood = after_a_minute(Tissue(), drain, 0)
  expect blood.lanes[drain].cells[0].oxygen == 4
}

test "a cell in a capillary feeds the patch beside it, and no other" {
  flesh = Tissue()
  blood = after_a_minute(flesh, long_branch, 4)
  expect blood.lanes[long_branch].cells[0].oxygen == 2
  expect blood.stores.find(60_000) == flesh.patch_at(shading.vec2(150, 200))
}
