// Gives each vessel its lane, and shares out the cells that a body starts with.
import shading { random }
import ../body/network { Network, Vessel }
import ../rules/lane { Lane, Spacing, nanometers }
import ./flow { Flow }

// The length of capillary that one red cell needs, in micrometers.
const cell_length = 4.2

// In a wide vessel the cells are side by side, so they can follow each other more closely.
pub fn empty_lane(vessel: Vessel) -> Lane {
  Lane(nanometers(vessel.course.length), Spacing(nanometers(cell_length / vessel.abreast())))
}

// Shares out exactly `cell_count` cells, much as they'll be once they've been round. Stagnant
// vessels get few.
pub fn filled_lanes(body: Network, flow: Flow, cell_count: Size) -> List<Lane> {
  var lanes = body.vessels.map(empty_lane)
  shares = List.filled_by(lanes.size, k => {
    liveliness = (flow.rates[k].abs() * 2.0).to_int_clamped(1, 12)
    lanes[k].length / lanes[k].spacing * liveliness
  })

  all_shares = shares.sum()
  var shares_so_far = 0, id: Size = 0
  for index, edit file in lanes {
    shares_so_far += shares[index]
    count = cell_count * shares_so_far / all_shares - id
    richness = starting_oxygen(body.vessels[index], flow)
    for k in reverse 0..count {
      slack = F64(file.length / count - file.spacing) * F64(random(id))
      oxygen = (richness + F64(random(-id))).to_int_clamped(0, lane.most_oxygen)
      file.enter(:inlet, id, oxygen, k * (file.length / count) + slack.to_int_clamped())
      id += 1
    }
  }

  lanes
}

// Blood is fresh from the lungs to the heart, and after that its oxygen falls with its pressure.
fn starting_oxygen(vessel: Vessel, flow: Flow) -> F64 {
  match vessel.kind {
    :lung => 3.5
    :lung_vein | :heart => 4.0
    else => 1.6 + 2.7 * flow.pressures[vessel.outlet]
  }
}
