// Moves the red cells along their vessels, and steers them at the forks.
import shading { random }
import ../body/network { Network, Vessel }
import ../rules/circulation { Circulation, Mouth }
import ../rules/lane { End, Lane, Spacing }
import ./flow { Flow }

// The length of capillary that one red cell needs, in micrometers.
const cell_length = 4.2

fn nanometers(micrometers: F64) -> Size { (micrometers * 1000.0).to_int_clamped(0, 1_000_000_000) }

// In a wide vessel the cells are side by side, so they can follow each other more closely.
pub fn empty_lane(vessel: Vessel) -> Lane {
  Lane(nanometers(vessel.course.length), Spacing(nanometers(cell_length / vessel.abreast())))
}

// Shares out exactly `cell_count` cells, much as they'll be once they've been round. Stagnant
// vessels get few.
pub fn filled_lanes(body: Network, flow: Flow, cell_count: Size) -> List<Lane> {
  var lanes = body.vessels.map(empty_lane)
  shares = List.filled_by(lanes.size, k => {
    liveliness = (flow.rates[k].abs() * 2.0).to_int_clamped(1, 12)
    lanes[k].length / lanes[k].spacing * liveliness
  })

  all_shares = shares.sum()
  var shares_so_far = 0, id: Size = 0
  for index, edit file in lanes {
    shares_so_far += shares[index]
    count = cell_count * shares_so_far / all_shares - id
    richness = starting_oxygen(body.vessels[index], flow)
    for k in reverse 0..count {
      slack = F64(file.length / count - file.spacing) * F64(random(id))
      oxygen = (richness + F64(random(-id))).to_int_clamped(0, lane.most_oxygen)
      file.enter(:inlet, id, oxygen, k * (file.length / count) + slack.to_int_clamped())
      id += 1
    }
  }

  lanes
}

// Blood is fresh from the lungs to the heart, and after that its oxygen falls with its pressure.
fn starting_oxygen(vessel: Vessel, flow: Flow) -> F64 {
  match vessel.kind {
    :lung => 3.5
    :lung_vein | :heart => 4.0
    else => 1.6 + 2.7 * flow.pressures[vessel.outlet]
  }
}

// What carries the cells along during one tick. `strides` has how far the plasma moves in each
// vessel, and `luck` varies the cells' choices.
type Current { body: read Network, flow: read Flow, strides: List<Size>, luck: Int }

// A cell's rolls last this long. If it rolled afresh while it waited for a busy branch, it would
// soon try even the slowest.
const ticks_per_luck = 600

// Moves the cells as far as the flow takes them in this time.
pub fn drive(edit blood: Circulation, body: Network, flow: Flow, seconds: F64, tick: Int) {
  // Cells only go with the blood. So they join a file at its back, and leave it at its front.
  claim before Circulation.advance(_, vessel, toward, distance) {
    distance == 0 or flow.runs_toward(vessel, toward)
  }

  claim before Circulation.cross(_, from, to, _) {
    flow.runs_toward(from.vessel, from.end) and flow.runs_toward(to.vessel, to.end.opposite())
  }

  // No cell enters a bypass that's been taken out.
  claim before Circulation.cross(_, _, to, _) { body.has(to.vessel) }

  // A cell doesn't leap at a fork. It goes no deeper than its new vessel's blood does in two ticks.
  claim before Circulation.cross(_, _, to, depth) {
    depth <= 2 * stride_in(body.vessels[to.vessel], flow.rates[to.vessel], seconds)
  }

  // Where the blood is still, no cell moves, enters or leaves.
  claim spares_still_lanes(flow, old blood.lanes, blood.lanes)

  strides =
    List.filled_by(body.vessels.size, k => stride_in(body.vessels[k], flow.rates[k], seconds))
  for k, stride in strides { blood.advance(k, flow.exit(k).end, stride) }

  current = Current { body, flow, strides, luck: tick / ticks_per_luck }
  for k in overdue(body, blood.lanes) { current.hand_on_all(edit blood, k) }
  for k in 0..body.vessels.size { current.hand_on_all(edit blood, k) }

  // No cell in a ring could ever go first, so they all go together.
  while current.ring(blood.lanes) is some(ring) {
    for k in ring {
      _ = current.hand_on(edit blood, flow.exit(k), is_in_ring: true)
    }

    for k in ring { current.hand_on_all(edit blood, k) }
  }
}

// A cell is overdue once this many nanometers of plasma have run past it. That's about twice the
// most that one ever waits in a body that's left alone.
const patience = 200_000

// Vessels take their turns in a fixed order, so at a crowded merge the last might never get one.
// These go before all the rest, the longest held up first. A removed bypass has no blood to keep up
// with, so its cells only take the room that's left.
fn overdue(body: Network, lanes: [Lane]) -> List<Size> {
  claim every k in result { k < body.vessels.size }

  var late = List<Size>()
  for k, file in lanes {
    if file.held_up > patience and body.vessels[k].kind != :removed { late.push(k) }
  }

  late.sorted_by(k => -lanes[k].held_up)
}

// The vessels of a ring in which each one's front cell waits for the next, which is full. Blood
// only runs downhill outside the heart, so any ring goes through that.
fn Current.ring(self, lanes: [Lane]) -> List<Size>? {
  claim if result is some(ring) { ring.all(k => k < @strides.size) }

  var ring: List<Size> = [network.heart]
  for step in 0..lanes.size {
    exit = @flow.exit(ring[step])
    (id, _) = try arrival(lanes[exit.vessel], exit.end)
    branch = try @choose(exit, @roll(id, exit, 0))
    if @strides[exit.vessel] == 0 or lanes[branch.vessel].room(branch.end) >= 0 { return none }
    if branch.vessel == network.heart { return ring }
    ring.push(branch.vessel)
  }

  none
}

spec fn spares_still_lanes(flow: Flow, before: [Lane], after: [Lane]) -> Bool {
  after.size == before.size and every k, file in before {
    if flow.is_still(k) { after[k].has_stood_still(file) }
  }
}

// How far the plasma in a vessel moves in this time.
fn stride_in(vessel: Vessel, rate: F64, seconds: F64) -> Size {
  claim result == 0 or rate < 0.0 or rate > 0.0

  nanometers(rate.abs() / vessel.abreast() * seconds)
}

// In single file, a cell waits for the branch that it has picked. In a wide vessel that would hold
// up all of the others, so there it may pick this many times.
const most_attempts = 4

// Each of many bypasses at a fork takes a small share, and is soon full for the tick. So a cell has
// its picks over again for each, or it would often miss the one wide branch that's open.
fn Current.attempts(self, exit: Mouth) -> Int {
  parent = @body.vessels[exit.vessel]
  if parent.abreast() < 1.5 { return 1 }
  fork = @body.junctions[parent.junction(exit.end)]
  most_attempts * max(fork.mouths.count(mouth => @body.vessels[mouth.vessel].kind == :bypass), 1)
}

fn Current.roll(self, id: Size, exit: Mouth, attempt: Int) -> F64 {
  random(id * 7919 + exit.vessel * 31 + @luck * most_attempts + attempt)
}

fn Current.hand_on_all(self, edit blood: Circulation, vessel: Size) {
  claim if @strides.get(vessel) == 0 or not @flow.is_still(vessel) {
    spares_still_lanes(@flow, old blood.lanes, blood.lanes)
  }

  while @hand_on(edit blood, @flow.exit(vessel)) {}
}

// Sends on the cell that has gone past the end of a vessel, and returns whether one went. In a ring
// it needs no room, since the cell at the front of its branch is leaving too.
fn Current.hand_on(self, edit blood: Circulation, exit: Mouth, is_in_ring: Bool = false) -> Bool {
  claim before Circulation.cross(now, from, to, _) {
    @body.joins(from, to) and now.has_cell_past(from) and @body.has(to.vessel)
  }

  claim before Circulation.cross(_, _, to, depth) { depth <= 0 or depth <= 2 * @strides[to.vessel] }

  claim if @strides.get(exit.vessel) == 0 or not @flow.is_still(exit.vessel) {
    spares_still_lanes(@flow, old blood.lanes, blood.lanes)
  }

  (id, overshoot) = arrival(blood.lanes[exit.vessel], exit.end) else return false
  if @strides[exit.vessel] == 0 { return false }
  for attempt in 0..@attempts(exit) {
    branch = @choose(exit, @roll(id, exit, attempt)) else return false
    depth: Int = if is_in_ring {
      min(blood.lanes[branch.vessel].room(branch.end), 0)
    } else {
      @depth(exit, branch, overshoot)
    }

    if blood.cross(exit, branch, depth) { return true }
  }

  false
}

// How far a cell gets into its branch in what's left of the tick. Where vessels merge it goes
// deeper, to leave room behind it for the others' cells. Without that, every merge starts a jam.
fn Current.depth(self, exit: Mouth, branch: Mouth, overshoot: Int) -> Size {
  proved require overshoot > 0 and @strides.get(exit.vessel) != 0
  claim result <= 2 * @strides[branch.vessel]

  time_left = min(F64(overshoot) / F64(@strides[exit.vessel]), 1.0)
  others_share = 1.0 - @flow.rates[exit.vessel].abs() / @flow.into(branch)
  strides = time_left + (others_share * 2.0).clamp(0.1, 1.0)
  stride = F64(@strides[branch.vessel])

  // Rounding can't add a whole nanometer.
  prove not (strides < 0.0 or strides > 2.0)
  prove if 0.0 <= strides <= 2.0 and 0.0 <= stride <= 1e9 {
    0.0 <= strides * stride / 1000.0 * 1000.0 <= 2.0 * stride + 0.5
  }

  nanometers(strides * stride / 1000.0)
}

// The id of the cell that has gone past this end, and how far it has gone.
fn arrival(file: Lane, end: End) -> (Size, Int)? {
  cell = try file.nearest(end)
  depth = file.depth(cell, end)
  if depth < 0 { (cell.id, -depth) } else { none }
}

// Picks one of the branches that blood leaves by, beyond this exit. `roll` is from 0.0 to 1.0.
fn Current.choose(self, exit: Mouth, roll: F64) -> Mouth? {
  claim if result is some(branch) {
    @body.joins(exit, branch) and @flow.runs_toward(branch.vessel, branch.end.opposite())
  }

  claim if result is some(branch) { @body.has(branch.vessel) }

  parent = @body.vessels[exit.vessel]
  fork = @body.junctions[parent.junction(exit.end)]
  var total = 0.0
  for mouth in fork.mouths { total += @pull(parent, mouth) }
  var left = roll * total
  for mouth in fork.mouths {
    left -= @pull(parent, mouth)
    if left < 0.0 and @flow.into(mouth) > 0.0 { return mouth }
  }

  none
}

// In a capillary, speeds well beyond this many micrometers a second add little more pull.
const brisk_speed = 50.0

// If a branch drew cells in proportion to its flow, all vessels would be equally crowded. It's the
// extra pull of speed that lets a fast branch take the cells, and leave a slow one the plasma. That
// matters most where the cells come in single file.
fn Current.pull(self, parent: Vessel, branch: Mouth) -> F64 {
  rate = @flow.into(branch)
  if rate <= 0.0 { return 0.0 }
  speed = rate / @body.vessels[branch.vessel].abreast()
  brisk = brisk_speed / parent.abreast().powi(2)
  rate * speed.powi(3) / (speed.powi(3) + brisk.powi(3))
}
