import shading { vec2 }

// This is a click's reach while the whole body is in view on a laptop.
const reach: F32 = 41

fn Probes.numbers(self) -> List<Int> { @on.map(one => one.number) }

test "four probes can be on, even side by side, and no number is used twice" {
  body = World(1)
  var probes = Probes()
  for place in [vec2(311, 122), vec2(334, 147), vec2(-980, 0), vec2(-883, -6)] {
    probes.toggle(body, place, reach)
  }

  expect probes.toggle(body, vec2(-980, 800), reach) fails Refusal.too_many
  expect probes.toggle(body, vec2(1400, 900), reach) fails Refusal.no_vessel
  expect probes.numbers() == [1, 2, 3, 4]

  // Anywhere on its stretch will take a probe off.
  probes.toggle(body, vec2(-1020, 10), reach)
  for _ in 0..2 { probes.remove(4) }
  expect probes.numbers() == [1, 2]
  probes.toggle(body, vec2(-980, 0), reach)
  expect probes.numbers() == [1, 2, 5]
}

test "any kind of vessel will do but the heart, even a pinched one" {
  var body = World(1)
  body.add_bypass([vec2(-1035, 0), vec2(-905, -5)])
  body.toggle_pinch(vec2(-450, 20), 10)
  kinds = [
    vec2(-450, 20), vec2(311, 122), vec2(-980, 800), vec2(-1160, 400), vec2(-1255, 70),
    vec2(-970, -2),
  ].map(
    place => body.site_at(place, reach).map(site => body.network.vessels[site.vessel].kind.name)
  )

  expect kinds == ["artery", "capillary", "vein", "lung", "lung_vein", "bypass"]
  expect body.site_at(vec2(each(F32(-1180), -1130, -1080), 0), 110) is none
}

test "a reading lists its own second's actions once each, in order, even from before the probe" {
  var body = World(1), probes = Probes(), readings = List<Reading>()
  for tick in 0..240 {
    if tick == 0 { probes.note(:bypass) }
    if tick == 0 { probes.toggle(body, vec2(-980, 0), reach) }
    if tick == 59 { probes.note(:rest) }
    if tick == 60 {
      for deed in [Deed.release, :pinch, :work, :pinch] { probes.note(deed) }
    }

    body.tick()
    readings.append(probes.watch(body))
  }

  expect readings.map(taken => taken.actions.map(deed => deed.name).join(" "))
    == ["rest bypass", "work pinch release", "", ""]
}
