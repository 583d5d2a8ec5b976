import ./helpers { one_fork }

test "the vessels start with exactly the cells that are asked for" {
  (body, count) = (one_fork(), each(0, 1, 77, 200))
  lanes = filled_lanes(body, Flow(body, [1.0; 5]), count)
  ids = lanes.flat_map(file => file.cells.map(cell => Int(cell.id)))
  expect ids.sorted() == List.filled_by(count, k => k)
}
