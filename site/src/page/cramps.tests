// What the picture shows of the first cramp, which is at its widest from 7 seconds to 16.
import shading { Vec2, vec2 }
import test_tabs { BrowserTab, wait }
import ../life/tissue { Tissue }
import ./helpers { color_of, is_orange, open_at_zero, open_body, play_for, show, sweep }

with test_tabs

// This is clear of the arteries, which would hide the embers.
const in_cramp = vec2(110, 450)

// Looks at the middles of the eight patches that are nearest to a place. A vessel may hide a few.
fn embers_near(tab: BrowserTab, place: Vec2) -> Int {
  nearest = Tissue().patches.sorted_by(patch => (patch.at - place).length().to_int_clamped())
  nearest[..8].count(patch => is_orange(color_of(tab, patch.at)))
}

test "there are embers of a cramp only while Cramps is on" {
  set_time_limit(10m)
  tab = open_body()
  for (time, has_embers) in [(8s, false), (800ms, true), (800ms, false)] {
    tab.click("Cramps")
    wait(time)
    show(tab)
    embers = embers_near(tab, in_cramp)
    expect if has_embers { embers > 3 } else { embers == 0 }
  }
}

test "while paused, the Cramps switch waits for Play" {
  set_time_limit(10m)
  tab = open_at_zero()
  tab.click("Cramps")
  play_for(tab, 8s)
  show(tab)
  embers = embers_near(tab, in_cramp)
  expect embers > 3

  tab.click("Cramps")
  wait(2s)
  show(tab)
  expect embers_near(tab, in_cramp) == embers

  play_for(tab, 500ms)
  show(tab)
  expect embers_near(tab, in_cramp) == 0
}

test "Rest puts out the embers of a cramp where it's dabbed, even while paused" {
  set_time_limit(10m)
  tab = open_body()
  wait(8s)
  tab.click("Pause")
  tab.click("Rest")
  dabbed = vec2(-110, 450)
  sweep(tab, [dabbed])
  show(tab)
  expect embers_near(tab, dabbed) == 0 and embers_near(tab, in_cramp) > 3
}
