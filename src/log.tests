import ./helpers { at, dither, end, guide, log_of, slew }

test "readings are dropped from the moment of a shift to the end of its settling" {
  log = log_of([guide(9), guide(10), dither(10, 5s), guide(15), guide(16)])
  expect log.readings.map(reading => reading.at) == [at(9), at(16)]
  expect not log.readings[1].follows(log.readings[0])
}

test "a short shift doesn't cut short the settling of a long one" {
  log = log_of([slew(0, 60s), dither(10, 5s), guide(30), guide(61)])
  expect log.readings.map(reading => (reading.at, reading.stretch, reading.pointing))
    == [(at(61), 2, 1)]
}

test "an event that's out of order isn't accepted" {
  log = log_of([guide(10)])
  expect not log.accepts(guide(9)) and not log.accepts(dither(10, 5s))
  expect log.accepts(end(10)) and log.accepts(dither(11, 5s))
}

test "a reading at the end of one exposure belongs to the next" {
  log = log_of([guide(0), guide(10), guide(19), guide(20)])
  expect log.readings_between(at(10), at(20)).map(reading => reading.at) == [at(10), at(19)]
}

type Second = Int where 0 <= it <= 40

test "the shifting time is the seconds that any shift covers" (
  shifts: List<(Second, Second)>,
  from: Second,
  length: Second,
) {
  log = log_of(shifts.map(((second, settle)) => dither(second, Duration.from_seconds(settle))))
  var covered = 0s
  for second in from..from + length {
    if shifts.any(((began, settle)) => began <= second < began + settle) { covered += 1s }
  }

  exposure = Exposure { start: at(from), end: at(from + length), shutter: :closed }
  expect log.shifting_time(exposure) == covered
}
