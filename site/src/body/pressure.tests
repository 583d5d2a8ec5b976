test "most of the pressure is lost in the narrower of two vessels in a row" {
  solver = Solver(3, [(source, 2), (2, sink)])
  expect solver.pressures([3.0, 1.0]) == [1.0, 0.0, 0.75]
  expect solver.pressures([3.0, 0.0]) == [1.0, 0.0, 1.0]
  expect solver.pressures([0.0, 0.0]) == [1.0, 0.0, 0.0]
}

type Junction = Int where 0 <= it < 9
data Pipe { from: Junction, to: Junction, conductance: u8 } where from != to

test "as much leaves each junction as arrives, in any network" (pipes: List<Pipe>) {
  solver = Solver(9, pipes.map(pipe => (Size(pipe.from), Size(pipe.to))))
  pressures = solver.pressures(pipes.map(pipe => F64(pipe.conductance)))
  var gains = List.filled(9, 0.0)
  for pipe in pipes {
    flow = (pressures[pipe.from] - pressures[pipe.to]) * F64(pipe.conductance)
    gains[pipe.from] -= flow
    gains[pipe.to] += flow
  }

  expect gains[2..].all(gain => gain.abs() < 1e-9)
  expect (pressures[source], pressures[sink]) == (1.0, 0.0)
}
