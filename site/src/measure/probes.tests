import shading { vec2 }
import ../fixtures { artery, dark, fast_branch, lower_vein, slow_branch, whole_leaf }

fn Probes.numbers(self) -> List<Int> { @on.map(one => one.number) }

test "four probes can be on, even side by side, and no number is used twice" {
  body = World(1)
  var probes = Probes()
  for place in [slow_branch, fast_branch, artery, vec2(-883, -6)] {
    probes.toggle(body, place, whole_leaf)
  }

  expect probes.toggle(body, lower_vein, whole_leaf) fails Refusal.too_many
  expect probes.toggle(body, dark, whole_leaf) fails Refusal.no_vessel
  expect probes.numbers() == [1, 2, 3, 4]

  // Anywhere on its stretch will take a probe off.
  probes.toggle(body, vec2(-1020, 10), whole_leaf)
  for _ in 0..2 { probes.remove(4) }
  expect probes.numbers() == [1, 2]
  probes.toggle(body, artery, whole_leaf)
  expect probes.numbers() == [1, 2, 5]
}

test "a reading lists its own second's actions once each, in order, even from before the probe" {
  var body = World(1), probes = Probes(), readings = List<Reading>()
  for tick in 0..240 {
    if tick == 0 { probes.note(:bypass) }
    if tick == 0 { probes.toggle(body, artery, whole_leaf) }
    if tick == 59 { probes.note(:rest) }
    if tick == 60 {
      for deed in [Deed.release, :pinch, :work, :pinch] { probes.note(deed) }
    }

    body.tick()
    readings.append(probes.watch(body))
  }

  expect readings.map(taken => taken.actions.map(deed => deed.name).join(" "))
    == ["rest bypass", "work pinch release", "", ""]
}
