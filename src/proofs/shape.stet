// The lemmas behind `only_its_own_readings_count`.
part of shape

// The stretches may be numbered differently, but they break in the same places.
spec fn break_alike(a: [Reading], b: [Reading]) -> Bool {
  a.size == b.size and every i in 0..a.size {
    every j in 0..i {
      (a[j].stretch == a[i].stretch) == (b[j].stretch == b[i].stretch)
    }
  }
}

proof fn same_stretch(shifts: [Shift], from: Moment, to: Moment) {
  require from <= to

  claim shifts.count(shift => shift.start <= from) <= shifts.count(shift => shift.start <= to)
  claim (shifts.count(shift => shift.start <= from) == shifts.count(shift => shift.start <= to))
    == every shift in shifts { not from < shift.start <= to }
}

proof fn break_carries_over(a: Log, b: Log, exposure: Exposure, from: Moment, to: Moment) {
  require exposure.start <= from <= to < exposure.end
  require every micro in exposure.start.micros()..exposure.end.micros() {
    begins_a_shift(a.shifts, micro) == begins_a_shift(b.shifts, micro)
  }

  claim if every shift in b.shifts { not from < shift.start <= to } {
    every shift in a.shifts { not from < shift.start <= to }
  }

  prove every shift in a.shifts { begins_a_shift(a.shifts, shift.start.micros()) }
}

proof fn same_breaks(a: Log, b: Log, exposure: Exposure) {
  require agree_on(exposure, a, b)

  claim break_alike(own_readings(a, exposure), own_readings(b, exposure))

  spec ours = own_readings(a, exposure)
  spec theirs = own_readings(b, exposure)
  prove every reading in ours {
    exposure.start <= reading.at < exposure.end
      and reading.stretch == a.shifts.count(shift => shift.start <= reading.at)
  }

  prove every reading in theirs {
    reading.stretch == b.shifts.count(shift => shift.start <= reading.at)
  }

  prove every i in 0..ours.size {
    every j in 0..i {
      (ours[j].stretch == ours[i].stretch) == (theirs[j].stretch == theirs[i].stretch)
    }
  } by {
    // In each log, a break is a shift between the two readings, and the logs have the same ones.
    same_stretch(a.shifts, ours[j].at, ours[i].at)
    same_stretch(b.shifts, ours[j].at, ours[i].at)
    break_carries_over(a, b, exposure, ours[j].at, ours[i].at)
    break_carries_over(b, a, exposure, ours[j].at, ours[i].at)
  }
}

proof fn same_watched_time(a: [Reading], b: [Reading]) {
  require are_logged_alike(a, b), break_alike(a, b)

  claim micros_watched(a) == micros_watched(b)

  if a.size >= 2 { same_watched_time(a[..a.size - 1], b[..b.size - 1]) }
}

spec fn run_sizes(readings: [Reading]) -> [Int] {
  readings.chunks_by(reading => reading.stretch).map(stretch => stretch.size)
}

proof fn same_sizes(a: [Reading], b: [Reading]) {
  require break_alike(a, b)
  decreases a.size

  claim run_sizes(a) == run_sizes(b)

  if a.size > 0 {
    spec size = a.chunks_by(reading => reading.stretch)[0].size
    prove size == b.chunks_by(reading => reading.stretch)[0].size
    same_sizes(a[size..], b[size..])
    prove run_sizes(a) == [size] + run_sizes(a[size..])
    prove run_sizes(b) == [size] + run_sizes(b[size..])
  }
}

proof fn same_weights(a: [Reading], b: [Reading]) {
  require are_logged_alike(a, b), break_alike(a, b)

  claim if weights_of(a) returns first {
    if weights_of(b) returns second { identical(first, second) }
  }
}

proof fn same_centered(a: [Reading], b: [Reading], weights: [F64], values: [F64]) {
  require break_alike(a, b), values.size == a.size, weights.size == a.size

  claim if centered(a, weights, values) returns first {
    if centered(b, weights, values) returns second { identical(first, second) }
  }

  same_sizes(a, b)
  prove if stretch_sizes(a) returns first {
    if stretch_sizes(b) returns second { first == second }
  }
}

proof fn same_trail(a: [Reading], b: [Reading]) {
  require are_logged_alike(a, b), break_alike(a, b)

  claim if trail(a) returns first {
    if trail(b) returns second { identical(first, second) }
  }

  prove identical(a.map(reading => reading.ra), b.map(reading => reading.ra))
  prove identical(a.map(reading => reading.dec), b.map(reading => reading.dec))

  same_weights(a, b)
  if weights_of(a) returns weights and weights.size == a.size {
    same_centered(a, b, weights, a.map(reading => reading.ra))
    same_centered(a, b, weights, a.map(reading => reading.dec))
  }
}

proof fn same_shape(a: [Reading], b: [Reading]) {
  require are_logged_alike(a, b), break_alike(a, b)

  claim if Shape.of(a) returns first {
    if Shape.of(b) returns second { identical(first, second) }
  }

  same_trail(a, b)
}
