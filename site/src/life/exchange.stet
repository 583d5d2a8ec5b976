// Oxygen passes through the vessels' walls: into the cells in a lung, and out of them elsewhere.
import shading { Vec2, random }
import ../body/anatomy { Kind }
import ../body/course { Course }
import ../body/network { Network }
import ../rules/circulation { Circulation }
import ../rules/lane { most_oxygen }
import ./tissue { Tissue, richness }

// The units that would pass a wall each second, from a full cell to empty tissue, or from the air.
table leakiness(kind: Kind) -> F32 {
  :lung                => 2
  :capillary           => 2.5
  :bypass              => 1
  :artery or :vein     => 0.5
  :heart or :lung_vein => 0
}

// `beside` has the patch at each of the course's points.
pub type Wall {
  pub readonly vessel: Size,
  pub readonly kind: Kind,
  course: Course,
  beside: List<Size?>,
}

// A unit of oxygen that has gone from a cell to a patch.
pub data Handover { from: Vec2, patch: Size, tick: Int }

pub fn Wall.new(body: Network, vessel: Size, flesh: Tissue) -> Wall {
  line = body.vessels[vessel].course
  beside = line.points.map(point => flesh.patch_at(point))
  Wall { vessel, kind: body.vessels[vessel].kind, course: line, beside }
}

// Gives each cell in the vessel its chance to load or release a unit.
pub fn Wall.exchange(
  self,
  edit blood: Circulation,
  edit handovers: List<Handover>,
  seconds: F32,
  tick: Int,
) {
  claim before Circulation.load(_, vessel, _) { vessel == @vessel and @kind == :lung }
  claim before Circulation.release(_, vessel, _, _) { vessel == @vessel and @kind != :lung }
  claim blood.lanes.size == old blood.lanes.size
  claim every k, file in old blood.lanes { blood.lanes[k].has_stood_still(file) }

  chance = leakiness(@kind) * seconds
  for place in 0..blood.lanes[@vessel].cells.size {
    roll = random(blood.lanes[@vessel].cells[place].id + tick * 100_003)
    if roll >= chance { continue }
    if @kind == :lung {
      blood.load(@vessel, place)
    } else if @offer(edit blood, place, roll / chance) is some((from, patch)) {
      handovers.push(Handover { from, patch, tick })
    }
  }
}

// The wider the gap between a cell and the patch beside it, the likelier a unit is to cross.
// Returns where it crossed, and the patch that got it.
fn Wall.offer(self, edit blood: Circulation, place: Size, roll: F32) -> (Vec2, Size)? {
  cell = blood.lanes[@vessel].cells[place]
  share = F32(cell.at) / F32(blood.lanes[@vessel].length)
  patch = try @beside[@course.index_at(share)]
  gap = F32(cell.oxygen) / F32(most_oxygen) - richness(blood.stores[patch])
  if roll >= gap or not blood.release(@vessel, place, patch) { return none }
  (@course.place_at(share), patch)
}
