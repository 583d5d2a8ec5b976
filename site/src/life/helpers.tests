import shading { vec2 }
import ../body/anatomy { Kind }
import ../body/course { Course }
import ../body/network { Network, Vessel, capillary_radius }

pub const feed = 1
pub const short_branch = 2
pub const long_branch = 3
pub const drain = 4

fn vessel(kind: Kind, inlet: Size, outlet: Size, length: F32, y: F32) -> Vessel {
  line = Course.through([vec2(0, y), vec2(length, y)])
  Vessel { kind, course: line, inlet, outlet, radius: capillary_radius }
}

// A heart and one fork, whose branches join again. Each vessel lies in its own strip of tissue.
pub fn one_fork() -> Network {
  vessels: List<Vessel> = [
    vessel(:heart, 1, 0, 100, -400),
    vessel(:artery, 0, 2, 200, -200),
    vessel(:capillary, 2, 3, 100, 0),
    vessel(:capillary, 2, 3, 400, 200),
    vessel(:lung, 3, 1, 200, 400),
  ]
  Network.of(vessels, 4)
}

// A heart, and then vessels of these kinds one after another, which lead back to it.
pub fn one_loop(kinds: [Kind]) -> Network {
  var vessels: List<Vessel> = [vessel(:heart, 1, 0, 100, -400)]
  for k, kind in kinds {
    (inlet, outlet) = (if k == 0 { 0 } else { k + 1 }, if k == kinds.size - 1 { 1 } else { k + 2 })
    vessels.push(vessel(kind, inlet, outlet, 100, F32(k) * 100))
  }

  Network.of(vessels, kinds.size + 1)
}
