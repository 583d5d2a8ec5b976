test "a place belongs to the nearest patch, unless it's outside the tissue" {
  flesh = Tissue()
  for k in 0..40 {
    place = vec2(random(k) - 0.5, random(k + 99) - 0.5) * 1000
    found = flesh.patch_at(place) else panic("it's in the tissue")
    expect flesh.patches.min_by(patch => (patch.at - place).length()) == flesh.patches[found]
  }

  expect flesh.patch_at(anatomy.heart_inlet) is none
  expect flesh.patch_at(vec2(1e9, -1e9)) is none
}

test "resting tissue burns about half a unit a second, and gets hungry with no blood" {
  flesh = Tissue()
  var blood = Circulation([], flesh.patches.size)
  flesh.breathe(edit blood, 1)
  expect blood.stores.all(store => store == 35_455 and hunger(store) == 0)
  for _ in 0..15 { flesh.breathe(edit blood, 1) }
  expect blood.stores.all(store => hunger(store) > 0.9)
}

test "oxygen seeps into an empty patch from the four around it" {
  flesh = Tissue()
  var blood = Circulation([], flesh.patches.size)
  middle = flesh.patch_at(vec2(0, 0)) else panic("it's in the tissue")
  blood.burn(middle, full_store)
  flesh.breathe(edit blood, 0)
  expect 5000 < blood.stores[middle] < 7000
  for k, patch in flesh.patches {
    expect blood.stores[k] > 39_000
      or (patch.at - flesh.patches[middle].at).length() < 2 * patch_size
  }
}

test "whichever patch is empty, no patch that's 56 micrometers or more away loses much to it" {
  set_time_limit(120s)
  flesh = Tissue()
  half_full = Circulation([], flesh.patches.size)
  expect flesh.patches.size == 4722
  for index, emptied in flesh.patches {
    var blood = copy half_full
    blood.burn(index, full_store)
    flesh.breathe(edit blood, 0)
    expect blood.stores[index] > 0
    for k, store in blood.stores {
      if half_full.stores[k] - store > 1000 {
        expect (flesh.patches[k].at - emptied.at).length() < 56
      }
    }
  }
}

test "a brush changes only what it crosses, and leaves earlier strokes alone" {
  var flesh = Tissue()
  (west, east) = (vec2(-300, 0), vec2(300, 0))
  for place in [west, east] { flesh.work(Stroke { from: place, to: place, radius: 100 }) }
  for patch in flesh.patches {
    distance = min((patch.at - west).length(), (patch.at - east).length())
    expect distance > 69 or patch.effort() == 1
    expect distance < 101 or patch.effort() == 0
  }

  worked = copy flesh.patches
  flesh.rest(Stroke { from: west, to: west, radius: 100 })
  for k, patch in flesh.patches {
    expect patch.effort() == if patch.at.x < 0 { 0 } else { worked[k].effort() }
  }
}
