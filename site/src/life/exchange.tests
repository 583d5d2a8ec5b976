import shading
import ../rules/lane { Oxygen }
import ./helpers { drain, long_branch, one_fork }
import ./filling

// Leaves one cell for a minute, 150 micrometers along a wall.
fn after_a_minute(flesh: Tissue, wall: Wall, oxygen: Oxygen) -> Circulation {
  var lanes = one_fork().vessels.map(filling.empty_lane), handovers = List<Handover>()
  lanes[wall.vessel].enter(:inlet, 0, oxygen, 150_000)
  var blood = Circulation(lanes, flesh.patches.size)
  for tick in 0..600 { wall.exchange(edit blood, edit handovers, 0.1, tick) }
  blood
}

test "a cell fills up in a lung" {
  flesh = Tissue()
  blood = after_a_minute(flesh, Wall(one_fork(), drain, flesh), 0)
  expect blood.lanes[drain].cells[0].oxygen == 4
}

test "a cell in a capillary feeds the patch beside it, and no other" {
  flesh = Tissue()
  blood = after_a_minute(flesh, Wall(one_fork(), long_branch, flesh), 4)
  expect blood.lanes[long_branch].cells[0].oxygen == 2
  expect blood.stores.find(60_000) == flesh.patch_at(shading.vec2(150, 200))
}

// What an empty cell and a full one come to hold behind this kind of wall, in half-full tissue.
fn oxygen_behind(kind: Kind) -> (Oxygen, Oxygen) {
  flesh = Tissue()
  wall = Wall { ..Wall(one_fork(), long_branch, flesh), kind }
  (empty, full) = (after_a_minute(flesh, wall, 0), after_a_minute(flesh, wall, 4))
  (empty.lanes[long_branch].cells[0].oxygen, full.lanes[long_branch].cells[0].oxygen)
}

test oxygen_behind {
  :lung      => (4, 4)
  :capillary => (0, 2)
  :bypass    => (0, 2)
  :artery    => (0, 2)
  :vein      => (0, 2)
  :heart     => (0, 4)
  :lung_vein => (0, 4)
}

// What a full cell hands over in a minute, this many nanometers along the long branch.
fn handovers_at(flesh: Tissue, at: Int) -> List<Handover> {
  var lanes = one_fork().vessels.map(filling.empty_lane), handovers = List<Handover>()
  lanes[long_branch].enter(:inlet, 0, 4, at)
  var blood = Circulation(lanes, flesh.patches.size)
  wall = Wall(one_fork(), long_branch, flesh)
  for tick in 0..600 { wall.exchange(edit blood, edit handovers, 0.1, tick) }
  handovers
}

test "a unit of oxygen sets out from the cell that released it" {
  first = handovers_at(Tissue(), 6500)[0]
  expect (first.from - shading.vec2(6.5, 200)).length() < 0.1
}

test "wherever a cell is in its vessel, its oxygen leaves from there, for a patch that it touches" {
  flesh = Tissue()
  for at in -2000..=400_000 by 1300 {
    // A cell that's waiting in a junction is drawn at the end of its vessel.
    place = shading.vec2(F32(max(at, 0)) / 1000, 200)

    // A cell is 7 micrometers across.
    touched = List.filled_by(71, k => flesh.patch_at(place + shading.vec2(F32(k - 35) / 10, 0)))
    handovers = handovers_at(flesh, at)
    expect not handovers.is_empty()
    for handover in handovers {
      expect (handover.from - place).length() < 0.1 and touched.has(handover.patch)
    }
  }
}
