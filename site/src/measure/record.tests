import ./helpers { blank }

test "the file has each figure in its column, as a plain number" {
  var record = Record()
  record.add(Reading {
    second: 1001,
    probe: 2,
    vessel: :lung_vein,
    flow: -1142.8,
    cells_in: 2343,
    cells_out: 2401,
    cells_inside: 141,
    oxygen_out: 9600,
    crowding: 35,
    width: 107,
    fork_flow: 1200.05,
    fork_cells: 2500,
    actions: [:work, :release],
  })

  record.add(blank(1002))
  expect record.csv().lines() == [
    "second,probe,vessel,flow,cells_in,cells_out,cells_inside,oxygen_out,crowding,width,fork_flow,fork_cells,actions",
    "1001,2,lung_vein,-1142.800,2343,2401,141,9600,35,107,1200.050,2500,work release",
    "1002,1,capillary,0.000,0,0,0,0,0,100,0.000,0,",
  ]
}

test "after 2,501 seconds of four probes, the file has 10,000 rows and begins at second 2" {
  var record = Record()
  for second in 1..=2501 {
    for probe in 1..=4 { record.add(blank(second, probe: probe)) }
  }

  rows = csv.rows(record.csv(), ',')[1..].map(cells => "{cells[0]} {cells[1]}")
  expect rows == List.filled_by(10_000, k => "{k / 4 + 2} {k % 4 + 1}")
  expect record.history(3) == List.filled_by(120, k => blank(2382 + k, probe: 3))
}
