import ../rules/lane { Lane }

test "a tally of three cells and four patches" {
  var file = Lane(100, 10)
  file.enter(:inlet, 0, 4, 40)
  file.enter(:inlet, 1, 1, 20)
  file.enter(:inlet, 2, 1, 0)
  var blood = Circulation([file], 4)
  blood.burn(0, 35_000)
  expect Tally.of(blood) == Tally {
    cells_holding: [0, 2, 0, 0, 1],
    loaded: 22,
    carried: 6,
    stored: 12,
    used: 4,
    hungry_percent: 25,
  }
}
