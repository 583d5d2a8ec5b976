// Steers red cells at the forks.
import shading { random }
import ../body/network { Network, Vessel }
import ../rules/circulation { Mouth }
import ./flow { Flow }

// A body's forks during one tick. `luck` varies the cells' choices.
pub type Forks { pub readonly body: read Network, pub readonly flow: read Flow, luck: Int }

// A cell's rolls last this long. If it rolled afresh while it waited for a busy branch, it would
// soon try even the slowest.
const ticks_per_luck = 600

pub fn Forks.new(body: Network, flow: Flow, tick: Int) -> Forks {
  Forks { body, flow, luck: tick / ticks_per_luck }
}

// In single file, a cell waits for the branch that it has picked. In a wide vessel that would hold
// up all of the others, so there it usually has this many attempts.
const usual_attempts = 4

// Each of many bypasses at a fork takes a small share, and is soon full for the tick. So a cell has
// its attempts over again for each, or it would often miss the one wide branch that's open.
pub fn Forks.attempts(self, exit: Mouth) -> Int {
  parent = @body.vessels[exit.vessel]
  if parent.abreast() < 1.5 { return 1 }
  fork = @body.junctions[parent.junction(exit.end)]
  usual_attempts * max(fork.mouths.count(mouth => @body.vessels[mouth.vessel].kind == :bypass), 1)
}

// A cell's rolls at a fork come in a row, one for each attempt. Each change of luck moves it along
// that row past its usual attempts, so that those are all new.
fn Forks.roll(self, id: Size, exit: Mouth, attempt: Int) -> F64 {
  first = id * 7919 + exit.vessel * 31 + @luck * usual_attempts
  random(first + attempt)
}

// The branch that a cell picks beyond this exit, of those that blood leaves by.
pub fn Forks.pick(self, id: Size, exit: Mouth, attempt: Int) -> Mouth? {
  claim if result is some(branch) {
    @body.joins(exit, branch) and @flow.runs_toward(branch.vessel, branch.end.opposite())
  }

  claim if result is some(branch) { @body.has(branch.vessel) }

  parent = @body.vessels[exit.vessel]
  fork = @body.junctions[parent.junction(exit.end)]
  var total = 0.0
  for mouth in fork.mouths { total += @pull(parent, mouth) }
  var left = @roll(id, exit, attempt) * total
  for mouth in fork.mouths {
    left -= @pull(parent, mouth)
    if left < 0.0 and @flow.into(mouth) > 0.0 { return mouth }
  }

  none
}

// In a capillary, speeds well beyond this many micrometers a second add little more pull.
const brisk_speed = 50.0

// If a branch drew cells in proportion to its flow, all vessels would be equally crowded. It's the
// extra pull of speed that lets a fast branch take the cells, and leave a slow one the plasma. That
// matters most where the cells come in single file.
fn Forks.pull(self, parent: Vessel, branch: Mouth) -> F64 {
  rate = @flow.into(branch)
  if rate <= 0.0 { return 0.0 }
  speed = rate / @body.vessels[branch.vessel].abreast()
  brisk = brisk_speed / parent.abreast().powi(2)
  rate * speed.powi(3) / (speed.powi(3) + brisk.powi(3))
}
