test "the weights are found, though each run has its own constant" {
  var regression = Regression.new(3)
  for constant in [0.0, 50.0, -7.0] {
    regression.start_run()
    for i in 0..20 {
      (a, b) = (F64(i), F64(i * i % 7))
      regression.add([a, b, 2.0 * a - 3.0 * b + constant], 1.0)
    }
  }

  weights = regression.solve([0, 1], 2)
  expect weights[0].is_near(2.0, 0.001) and weights[1].is_near(-3.0, 0.001)
}

test "twin columns share their weight, and a constant one gets none" {
  var regression = Regression.new(4)
  for i in 0..20 { regression.add([F64(i), F64(i), 5.0, F64(4 * i)], 1.0) }
  weights = regression.solve([0, 1, 2], 3)
  expect weights[0].is_near(2.0, 0.001) and weights[1].is_near(2.0, 0.001) and weights[2] == 0.0
}

test "old rows are forgotten" {
  var regression = Regression.new(2)
  for slope in [9.0, 1.0] {
    regression.start_run()
    for i in 0..200 { regression.add([F64(i % 10), slope * F64(i % 10)], 0.9) }
  }

  expect regression.solve([0], 1)[0].is_near(1.0, 0.001)
}
