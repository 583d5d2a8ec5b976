// Finds the two kinds of jam that would last for good if vessels only took their usual turns.
import ../body/network { Network }
import ../rules/lane { Lane }
import ./fork { Forks }

// A cell is overdue once this many nanometers of plasma have run past it. That's about twice the
// most that one ever waits in a body that's left alone.
const patience = 200_000

// Vessels take their turns in a fixed order, so at a crowded merge the last might never get one.
// These are the ones that are overdue, the longest held up first. A removed bypass has no blood to
// keep up with, so its cells only take the room that's left.
pub fn overdue(body: Network, lanes: [Lane]) -> List<Size> {
  claim every k in result { k < body.vessels.size }

  var late = List<Size>()
  for k in body.in_body {
    if lanes[k].held_up > patience { late.push(k) }
  }

  late.sorted_by(k => -lanes[k].held_up)
}

// The vessels of a ring in which each one's front cell waits for the next, which is full. Blood
// only runs downhill outside the heart, so any ring goes through that. `strides` has how far the
// plasma moves in each vessel.
pub fn ring(forks: Forks, strides: [Size], lanes: [Lane]) -> List<Size>? {
  claim if result is some(members) { members.all(k => k < strides.size) }

  var members: List<Size> = [network.heart]
  for step in 0..lanes.size {
    exit = forks.flow.exit(members[step])
    (id, _) = try lanes[exit.vessel].arrival(exit.end)
    branch = try forks.pick(id, exit, 0)
    if strides[exit.vessel] == 0 or lanes[branch.vessel].room(branch.end) >= 0 { return none }
    if branch.vessel == network.heart { return members }
    members.push(branch.vessel)
  }

  none
}
