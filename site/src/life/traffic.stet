// Moves the red cells along their vessels, and hands them on from each to the next. fork.stet picks
// their branches, and jam.stet finds those that need help.
import ../body/network { Network, Vessel }
import ../rules/circulation { Circulation, Mouth }
import ../rules/lane { Lane, nanometers }
import ./flow { Flow }
import ./fork { Forks }
import ./jam

// Moves the cells as far as the flow takes them in this time.
pub fn drive(edit blood: Circulation, body: Network, flow: Flow, seconds: F64, tick: Int) {
  // Cells only go with the blood. So they join a file at its back, and leave it at its front.
  claim before Circulation.advance(_, vessel, toward, distance) {
    distance == 0 or flow.runs_toward(vessel, toward)
  }

  claim before Circulation.cross(_, from, to, _) {
    flow.runs_toward(from.vessel, from.end) and flow.runs_toward(to.vessel, to.end.opposite())
  }

  // No cell enters a bypass that's been taken out.
  claim before Circulation.cross(_, _, to, _) { body.has(to.vessel) }

  // A cell doesn't leap at a fork. It goes no deeper than its new vessel's blood does in two ticks.
  claim before Circulation.cross(_, _, to, depth) {
    depth <= 2 * stride_in(body.vessels[to.vessel], flow.rates[to.vessel], seconds)
  }

  // Where the blood is still, no cell moves, enters or leaves.
  claim spares_still_lanes(flow, old blood.lanes, blood.lanes)

  strides =
    List.filled_by(body.vessels.size, k => stride_in(body.vessels[k], flow.rates[k], seconds))
  for k, stride in strides { blood.advance(k, flow.exit(k).end, stride) }

  current = Current { forks: Forks(body, flow, tick), strides }

  // Those that have been kept waiting get the room first, or they might never get any.
  for k in jam.overdue(body, blood.lanes) { current.hand_on_all(edit blood, k) }

  // Then each vessel has its usual turn, which is when nearly all cells cross.
  for k in 0..body.vessels.size { current.hand_on_all(edit blood, k) }

  // No cell in a ring could ever go first, so the front ones all go together. That may make room
  // for those behind them.
  while jam.ring(current.forks, current.strides, blood.lanes) is some(ring) {
    for k in ring { current.force_on(edit blood, flow.exit(k)) }
    for k in ring { current.hand_on_all(edit blood, k) }
  }
}

spec fn spares_still_lanes(flow: Flow, before: [Lane], after: [Lane]) -> Bool {
  after.size == before.size and every k, file in before {
    if flow.is_still(k) { after[k].has_stood_still(file) }
  }
}

// How far the plasma in a vessel moves in this time.
fn stride_in(vessel: Vessel, rate: F64, seconds: F64) -> Size {
  claim result == 0 or rate < 0.0 or rate > 0.0

  nanometers(rate.abs() / vessel.abreast() * seconds)
}

// What carries the cells along during one tick. `strides` has how far the plasma moves in each
// vessel.
type Current { forks: Forks, strides: List<Size> }

fn Current.hand_on_all(self, edit blood: Circulation, vessel: Size) {
  claim if @strides.get(vessel) == 0 or not @forks.flow.is_still(vessel) {
    spares_still_lanes(@forks.flow, old blood.lanes, blood.lanes)
  }

  while @hand_on(edit blood, @forks.flow.exit(vessel)) {}
}

// Sends on the cell that has gone past the end of a vessel, if a branch that it picks has room.
// Returns whether one went.
fn Current.hand_on(self, edit blood: Circulation, exit: Mouth) -> Bool {
  claim before Circulation.cross(now, from, to, _) {
    @forks.body.joins(from, to) and now.has_cell_past(from) and @forks.body.has(to.vessel)
  }

  claim before Circulation.cross(_, _, to, depth) { depth <= 2 * @strides[to.vessel] }
  claim if @strides.get(exit.vessel) == 0 or not @forks.flow.is_still(exit.vessel) {
    spares_still_lanes(@forks.flow, old blood.lanes, blood.lanes)
  }

  (id, overshoot) = blood.lanes[exit.vessel].arrival(exit.end) else return false
  if @strides[exit.vessel] == 0 { return false }
  for attempt in 0..@forks.attempts(exit) {
    branch = @forks.pick(id, exit, attempt) else return false
    if blood.cross(exit, branch, @depth(exit, branch, overshoot)) { return true }
  }

  false
}

// Sends on the front cell of a vessel in a ring. It needs no room, since the cell at the front of
// its branch is leaving too, so it joins the back of the file out in the junction.
fn Current.force_on(self, edit blood: Circulation, exit: Mouth) {
  claim before Circulation.cross(now, from, to, depth) {
    @forks.body.joins(from, to)
      and now.has_cell_past(from)
      and @forks.body.has(to.vessel)
      and depth <= 0
  }

  claim if @strides.get(exit.vessel) == 0 or not @forks.flow.is_still(exit.vessel) {
    spares_still_lanes(@forks.flow, old blood.lanes, blood.lanes)
  }

  (id, _) = blood.lanes[exit.vessel].arrival(exit.end) else return
  if @strides[exit.vessel] == 0 { return }
  branch = @forks.pick(id, exit, 0) else return
  _ = blood.cross(exit, branch, min(blood.lanes[branch.vessel].room(branch.end), 0))
}

// How far a cell gets into its branch in what's left of the tick. Where vessels merge it goes
// deeper, to leave room behind it for the others' cells. Without that, every merge starts a jam.
fn Current.depth(self, exit: Mouth, branch: Mouth, overshoot: Int) -> Size {
  proved require overshoot > 0 and @strides.get(exit.vessel) != 0
  claim result <= 2 * @strides[branch.vessel]

  time_left = min(F64(overshoot) / F64(@strides[exit.vessel]), 1.0)
  others_share = 1.0 - @forks.flow.rates[exit.vessel].abs() / @forks.flow.into(branch)
  strides = time_left + (others_share * 2.0).clamp(0.1, 1.0)
  stride = F64(@strides[branch.vessel])

  // Rounding can't add a whole nanometer.
  prove not (strides < 0.0 or strides > 2.0)
  prove if 0.0 <= strides <= 2.0 and 0.0 <= stride <= 1e9 {
    0.0 <= strides * stride / 1000.0 * 1000.0 <= 2.0 * stride + 0.5
  }

  nanometers(strides * stride / 1000.0)
}
