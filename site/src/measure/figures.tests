import ./helpers { blank }

test "a card shows the latest reading with units, and a dash where there's nothing to divide by" {
  taken = Reading {
    ..blank(2),
    flow: -0.62,
    cells_in: 9,
    cells_out: 3,
    oxygen_out: 8,
    crowding: 35,
  }

  expect Figure.all.map(figure => figure.latest([blank(1), taken]))
    == ["-0.620 pL/s", "3 cells/s", "2.67 units", "35%", "100%"]
  expect Figure.all.map(figure => figure.latest([taken, blank(3)]))
    == ["0.000 pL/s", "0 cells/s", "—", "0%", "100%"]
  expect Figure.all.all(figure => figure.latest([]) == "—")
}

test "shares are of the last ten readings, or all if there are fewer, and ignore the flows' signs" {
  var history: List<Reading> = [
    Reading { ..blank(1), flow: 1, fork_flow: 1, cells_in: 2, fork_cells: 3 },
    Reading { ..blank(2), flow: -1, fork_flow: 7 },
  ]

  for second in 3..=10 {
    expect shares(history) == "Took 25% of the blood and 67% of the cells at its fork."
    history.push(blank(second))
  }

  expect shares(history) == "Took 25% of the blood and 67% of the cells at its fork."
  history.push(blank(11))
  expect shares(history) == "Took 14% of the blood and — of the cells at its fork."
  history.push(blank(12))
  expect shares(history) == "Took — of the blood and — of the cells at its fork."
  expect shares([]) == shares(history)
}
