import shading { vec2 }
import test_tabs { css, open_tab, wait }
import ./fixtures { artery, dark, detour, detour_middle, loose_end }
import ./page/helpers {
  canvas, colors_in_eyepiece, colors_near, confirm_start_over, is_airy, is_ashen, is_blue, is_dark,
  is_lime, is_muscle, is_orange, is_pink, is_scarlet, is_teal, numbers, open_body, pixel_of, show,
  sweep,
}

with test_tabs

test "a browser with no GPU is told so" {
  expect open_tab("/").is_visible("This page needs WebGPU.")
}

test "the first screen has scarlet blood going out, blue coming back, and pink tissue between" {
  set_time_limit(10m)
  tab = open_body()
  show(tab)
  expect colors_near(tab, vec2(-900, 0), 20).all(is_scarlet)
  expect colors_near(tab, vec2(-1160, 0), 15).all(is_scarlet)
  expect colors_near(tab, vec2(-900, 830), 20).any(is_blue)
  expect colors_near(tab, vec2(-250, -450), 100).count(is_pink) > 4
  expect colors_near(tab, vec2(-1340, -480), 30).count(is_airy) > 5
  expect colors_near(tab, vec2(-1150, 75), 15).all(is_muscle)
  expect colors_near(tab, vec2(1300, -900), 20).all(is_dark)
}

test "the picture zooms, and comes back after the GPU is lost" {
  set_time_limit(10m)
  tab = open_body()
  for _ in 0..2 { tab.click("Zoom in") }
  tab.lose_gpu(missing_for: 1s)
  wait(3s)
  show(tab)
  expect not is_dark(tab.color_at(canvas(), 5.0, 5.0))
  tab.press_in(canvas(), "0")
  show(tab)
  expect is_dark(tab.color_at(canvas(), 5.0, 5.0))
}

test "the brush shows its outline, stripes the tissue that it crosses, and Rest undoes that" {
  set_time_limit(10m)
  tab = open_body()
  (path, middle) = ([vec2(-400, -400), vec2(200, -400)], vec2(-150, -400))
  sweep(tab, path)
  tab.point_at(canvas(), 50.0, 20.5)
  show(tab)
  expect is_orange(tab.color_at(canvas(), 94.0, 20.0))
  expect colors_near(tab, middle, 60).count(is_orange) > 2
  expect not colors_near(tab, vec2(-150, 400), 60).any(is_orange)

  tab.press("r")
  expect tab.is_visible("Brush working tissue to let it rest.")
  sweep(tab, path)
  show(tab)
  expect not colors_near(tab, middle, 60).any(is_orange)
}

test "a clip on the main artery turns the tissue ashen and the starved vessels gold" {
  set_time_limit(10m)
  tab = open_body()
  flesh = vec2(-250, -450)
  tab.click("Cramps")
  tab.click("Pinch")
  sweep(tab, [artery])
  wait(16s)
  show(tab)
  expect colors_near(tab, artery, 12).any(is_lime)
  expect colors_near(tab, flesh, 100).count(is_ashen) > 4
  expect colors_near(tab, flesh, 100).any(is_orange)
  expect tab.texts(css(".tissue h2 b"))[0].cut('%').0.to_int() is some(25..=35)

  sweep(tab, [artery])
  show(tab)
  expect not colors_near(tab, artery, 12).any(is_lime)
}

test "a bypass is drawn where the hand went and fills with blood, and a bad one is explained" {
  set_time_limit(10m)
  tab = open_body()
  tab.click("Bypass")
  sweep(tab, [vec2(0, 0), dark])
  wait(100ms)
  expect tab.is_visible(loose_end)

  sweep(tab, detour)
  wait(5s)
  show(tab)
  expect colors_near(tab, detour_middle, 30).any(is_teal)
  expect colors_near(tab, detour_middle, 30).any(is_scarlet)
}

test "a second bypass doesn't blanch the blood in the first" {
  set_time_limit(10m)
  tab = open_body()
  tab.click("Bypass")
  sweep(tab, detour)
  wait(5s)
  tab.click("Pause")
  wait(2s)
  show(tab)
  before = colors_near(tab, detour_middle, 12)
  expect before.any(is_scarlet)

  sweep(tab, [vec2(-650, 130), vec2(-800, 450)])
  show(tab)
  for k, color in colors_near(tab, detour_middle, 12) { expect (color.g - before[k].g).abs() < 3 }
}

test "the panel's figures move on, and always add up" {
  set_time_limit(10m)
  tab = open_body()
  var used = -1
  for _ in 0..4 {
    counts = numbers(tab, ".census li small")
    [carried, stored, now_used, loaded] = numbers(tab, ".ledger dd") else panic("there are four")
    expect numbers(tab, ".census h2 b") == [24_000] and counts.sum() == 24_000
    expect counts[1] + 2 * counts[2] + 3 * counts[3] + 4 * counts[4] == carried
    expect loaded == carried + stored + now_used
    expect used < now_used < stored
    used = now_used
    wait(500ms)
  }

  expect tab.texts(css(".ledger dt"))
    == ["Carried by cells", "+ Stored in tissue", "+ Used", "= Loaded"]
  expect tab.texts(css(".tissue h2 b")) == ["0% hungry"]
}

test "the microscope turns to the cell that's clicked" {
  set_time_limit(10m)
  tab = open_body()
  show(tab)
  expect colors_in_eyepiece(tab).count(is_pink) > 15
  tab.click("Look")
  sweep(tab, [vec2(-1000, 0)])
  wait(300ms)
  show(tab)
  expect tab.is_visible("The ringed cell is in an artery, and holds 4 of its 4 units of oxygen.")
  expect colors_in_eyepiece(tab).count(is_scarlet) > 15

  sweep(tab, [vec2(1400, -900)])
  wait(100ms)
  expect tab.is_visible("There's no red cell there to follow.")
}

test "pausing stops the clock, starting over begins a new ledger, and the guide opens" {
  set_time_limit(10m)
  tab = open_body()
  wait(1s)
  tab.click("Pause")
  wait(400ms)
  paused = numbers(tab, ".ledger dd")
  wait(400ms)
  expect numbers(tab, ".ledger dd") == paused and paused[2] > 2000

  tab.click("Start over")
  wait(400ms)
  expect numbers(tab, ".ledger dd")[2] == 0
  tab.press("k")
  wait(400ms)
  expect numbers(tab, ".ledger dd")[2] > 0

  tab.click("Things to try")
  expect tab.is_visible("Make a shunt.")
  tab.click("Close")
  expect not tab.is_visible("Make a shunt.")
}

test "a bypass that was drawn for the last body isn't tried on the next" {
  set_time_limit(10m)
  tab = open_body()
  tab.click("Bypass")
  tab.lose_gpu(missing_for: 1s)
  wait(200ms)
  sweep(tab, [vec2(0, 0), dark])
  confirm_start_over(tab)
  wait(2500ms)
  expect not tab.is_visible("This page needs WebGPU.")
  expect not tab.is_visible(loose_end)
}

test "on a phone, one finger brushes, and two zoom without leaving a mark" {
  set_time_limit(10m)
  tab = open_body(device: :phone)
  expect not tab.overflows_horizontally(css("html"))
  (tapped, spread) = (vec2(-250, -450), vec2(300, 450))
  sweep(tab, [tapped], pointer: :finger)

  (x, y) = pixel_of(tab, spread)
  tab.finger_down(canvas(), x, y)
  tab.finger_down(canvas(), x - 40.0, y, finger: 2)
  tab.finger_move(canvas(), x - 120.0, y, finger: 2)
  tab.finger_up(finger: 2)
  tab.finger_up()
  expect tab.is_enabled("Zoom out")

  tab.click("Show all")
  show(tab)
  expect colors_near(tab, tapped, 200).any(is_orange)
  expect not colors_near(tab, spread, 200).any(is_orange)
}
