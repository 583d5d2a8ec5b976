import random
import shading { vec2 }
import ../body/anatomy { Kind }
import ../fixtures { upper }
import ../world { World }

// Whether these marks paint a place, or one of them is a ring round it.
fn is_on(marks: [Mark], place: Vec2, blur: F32) -> Bool {
  marks.any(
    mark => mark.color_at(place, blur).a > 0.5 or (place - mark.from).length() < mark.radius
  )
}

test "at any zoom, Pinch frees the clip that's drawn on top, whatever it's on" {
  set_time_limit(120s)
  var body = World(1), rng = random.new(1), hits = 0, overlaps = 0
  body.add_bypass(upper)
  for kind in [Kind.artery, :vein, :capillary, :lung, :lung_vein, :bypass] {
    some_vessels = body.network.vessels_of([kind])
    for _ in 0..5 {
      place = copy body.network.vessels[some_vessels[rng.below(some_vessels.size)]].course.points[2]
      for aside in [vec2(0, 0), vec2(25, 20)] { body.toggle_pinch(place + aside, 10) }
    }
  }

  // This many micrometers make a pixel of the page, and a phone has three of its own to each.
  pixel = 2.93 / each(F32(1), 4, 8, 32)
  (clips, blur) = (body.pinches(), pixel / each(F32(1), 3))
  drawn = clips.map(site => clip(body.network, site, blur))
  for mark in drawn.flat_map(marks => marks) {
    spread = mark.radius + mark.half_width + 2 * blur
    for _ in 0..20 {
      offset = vec2(F32(rng.float()), F32(rng.float())) * 2 - 1
      place = mark.from.mix(mark.to, F32(rng.float())) + offset * spread
      top = drawn.find_last_where(marks => is_on(marks, place, blur)) else continue
      expect body.pinch_site(place, 14 * pixel, blur: blur) == clips[top]
      hits += 1
      if drawn[..top].any(marks => is_on(marks, place, blur)) { overlaps += 1 }
    }
  }

  expect hits > 800 and overlaps > 0
}
