import ./helpers { drain, feed, long_branch, one_fork, short_branch }

test "blood divides by the branches' ease, and the heart passes on all that it gets" {
  rates = Flow(one_fork(), [1.0; 5]).rates
  expect (rates[short_branch] / rates[long_branch] - 4.0).abs() < 1e-6
  expect (rates[short_branch] + rates[long_branch] - rates[feed]).abs() < 1e-6
  expect (rates[network.heart] - rates[drain]).abs() < 1e-6
}

test "crowding slows a branch, and speeds up the other" {
  clear = Flow(one_fork(), [1.0; 5]).rates
  crowded = Flow(one_fork(), [1.0, 1.0, 1.0 / viscosity(0.8), 1.0, 1.0]).rates
  expect crowded[short_branch] < clear[short_branch] / 2.0
  expect crowded[long_branch] > clear[long_branch] * 1.5
}
