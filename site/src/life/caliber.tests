import ../body/anatomy { Kind }
import ./helpers { drain, feed, long_branch, one_fork, one_loop, short_branch }

fn settle(edit calibers: List<Caliber>, hungry: Size?) {
  body = one_fork()
  hungers = List.filled_by(5, k => if hungry == k { F32(1) } else { F32(0) })
  for _ in 0..200 {
    answer_hunger(edit calibers, body, Flow(body, [1.0; 5]), hungers, 0.1)
  }
}

test "hunger widens a capillary and the artery that feeds it, until it's fed" {
  var calibers = List.filled(5, Caliber {})
  settle(edit calibers, short_branch)
  expect calibers[short_branch].width > 1.3 and calibers[feed].width > 1.25
  expect calibers[short_branch].ease() > 3.0
  expect calibers[long_branch].width == 1.0 and calibers[drain].width == 1.0
  settle(edit calibers, none)
  expect calibers.all(caliber => caliber.width < 1.001)
}

test "a call doesn't travel downstream" {
  var calibers = List.filled(5, Caliber {})
  settle(edit calibers, feed)
  expect calibers[feed].width > 1.4 and calibers[short_branch].width == 1.0
}

test "a call follows the blood upstream when that runs backward" {
  body = one_fork()
  backward = Flow { pressures: [0.0, 1.0, 0.3, 0.6], rates: List.filled(5, -30.0) }
  var from_feed = List.filled(5, Caliber {}), from_branch = List.filled(5, Caliber {})
  for _ in 0..200 {
    answer_hunger(edit from_feed, body, backward, [0, 1, 0, 0, 0], 0.1)
    answer_hunger(edit from_branch, body, backward, [0, 0, 1, 0, 0], 0.1)
  }

  expect from_feed[short_branch].width > 1.2 and from_feed[long_branch].width > 1.1
  expect from_branch[feed].width == 1.0 and from_branch[long_branch].width == 1.0
}

// The calibers round a loop of these kinds, once only its last vessel has long been hungry.
fn settled_loop(kinds: [Kind]) -> List<Caliber> {
  body = one_loop(kinds)
  count = body.vessels.size
  hungers = List.filled_by(count, k => if k == count - 1 { F32(1) } else { F32(0) })
  var calibers = List.filled(count, Caliber {})
  for _ in 0..200 {
    answer_hunger(edit calibers, body, Flow(body, List.filled(count, 1.0)), hungers, 0.1)
  }

  calibers[1..]
}

test "tissue that's fed through a bypass widens the artery that feeds the bypass" {
  expect settled_loop([:artery, :bypass, :capillary])[0].width > 1.25
}

test "a call reaches every artery and capillary upstream, whatever the blood comes through" {
  kinds: List<Kind> = [:artery, :capillary, :vein, :bypass]
  route: List<Kind> = [each(kinds), each(kinds), each(kinds), :capillary]
  for k, caliber in settled_loop(route) {
    if route[k] is :artery | :capillary {
      expect caliber.width > 1.15
    } else {
      expect caliber.width == 1.0
    }
  }
}

test "a call doesn't go on round through the heart" {
  body = one_loop([:artery, :capillary, :vein])
  var calibers = List.filled(4, Caliber {})
  for _ in 0..200 {
    answer_hunger(edit calibers, body, Flow(body, [1.0; 4]), [0, 1, 0, 0], 0.1)
  }

  expect calibers[1].width > 1.4 and calibers[2].width == 1.0
}
