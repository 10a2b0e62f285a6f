import ./helpers { at }

// Returns the slope and the course of 200 seconds of this motion, whose jolt is between these
// times.
fn apart_from(from: Int, to: Int, motion: fn(Int) -> F64) -> (F64, List<F64>) {
  readings = List.filled_by(200, second => Reading { at: at(second), ra: motion(second), dec: 0.0 })
  (weights, values) = (List.filled(200, 1.0), readings.map(reading => reading.ra))
  is_calm = List.filled_by(200, second => not from <= second < to)
  calm = Calm { readings, weights, is_calm, tolerance: 1.0 }
  (calm.slope(values), calm.course(values))
}

test "a star's course goes on through a jolt, without the step that it left" {
  (to, step) = (each(81, 100, 140), each(0.0, 3.0, -3.0))
  (slope, course) = apart_from(80, to, second => {
    0.02 * F64(second) + if second < 80 { 0.0 } else if second < to { 9.0 } else { step }
  })

  expect slope.is_near(0.02, 1e-4)
  for second, value in course { expect value.is_near(0.02 * F64(second), 1e-3) }
}

test "a star's course stands still in a jolt that has no calm reading on one side" {
  expect apart_from(0, 50, second => if second < 50 { 9.0 } else { 2.0 }).1 == List.filled(200, 2.0)
  expect apart_from(150, 200, second => if second < 150 { 2.0 } else { 9.0 }).1
    == List.filled(200, 2.0)
}

test "a slope needs an eighth of a jolted exposure" {
  expect apart_from(25, 200, second => F64(second)).0.is_near(1.0, 1e-3)
  expect apart_from(24, 200, second => F64(second)).0 == 0.0
}
