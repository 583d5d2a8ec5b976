// Oxygen passes through the vessels' walls: into the cells in a lung, and out of them elsewhere.
import shading { random }
import ../body/anatomy { Kind }
import ../body/network { Vessel }
import ../rules/circulation { Circulation, Store, full_store }
import ../rules/lane { most_oxygen }
import ./tissue { Tissue, richness }

// The units that would pass a wall each second, from a full cell to empty tissue, or from the air.
table leakiness(kind: Kind) -> F32 {
  :lung                => 2
  :capillary           => 2.5
  :bypass              => 1
  :artery or :vein     => 0.5
  :heart or :lung_vein => 0
}

// `beside` has the patch at each point of the vessel's course.
pub type Wall { kind: Kind, beside: List<Size?> }

pub fn Wall.new(vessel: Vessel, flesh: Tissue) -> Wall {
  Wall { kind: vessel.kind, beside: vessel.course.points.map(point => flesh.patch_at(point)) }
}

// The hunger of the poorest patch along the wall.
pub fn Wall.hunger(self, stores: [Store]) -> F32 {
  var least: Store = full_store
  for neighbor in @beside {
    if neighbor is some(patch) { least = min(least, stores[patch]) }
  }

  tissue.hunger(least)
}

// Gives each cell in the vessel its chance to load or release a unit.
pub fn Wall.exchange(self, edit blood: Circulation, vessel: Size, seconds: F32, luck: Int) {
  chance = leakiness(@kind) * seconds
  for place in 0..blood.lanes[vessel].cells.size {
    roll = random(blood.lanes[vessel].cells[place].id + luck)
    if roll >= chance { continue }
    if @kind == :lung {
      blood.load(vessel, place)
    } else {
      @offer(edit blood, vessel, place, roll / chance)
    }
  }
}

// The wider the gap between a cell and the patch beside it, the likelier a unit is to cross.
fn Wall.offer(self, edit blood: Circulation, vessel: Size, place: Size, roll: F32) {
  cell = blood.lanes[vessel].cells[place]
  point = (cell.at * @beside.size / blood.lanes[vessel].length).clamp(0, @beside.size - 1)
  patch = @beside[point] else return
  gap = F32(cell.oxygen) / F32(most_oxygen) - richness(blood.stores[patch])
  if roll < gap { _ = blood.release(vessel, place, patch) }
}
