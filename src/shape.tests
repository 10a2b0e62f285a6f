import ./events { Event }
import ./helpers { dither, end, guide, log_of, readings, shake, slew, start }

// Judges an exposure from second 100 to second 200.
fn judged(events: [Event]) -> Judgment {
  log = log_of(events + [start(100), end(200)])
  judge(log, log.camera.exposures[0], 1.0)
}

test "the smear is measured along the star's longest direction" {
  shape = judged(List.filled_by(100, i => guide(100 + i, -shake(i, 3.0), -shake(i, 4.0)))).shape
  expect shape.smear.is_near(5.0, 1e-9) and shape.width < 1e-6
  expect shape.direction.ra.is_near(0.6, 1e-9) and shape.direction.dec.is_near(0.8, 1e-9)
}

test "an exposure is spoiled once its smear is over the tolerance" {
  expect judged(readings(100, 200, second => -shake(second, 1.0))).grade is :usable
  expect judged(readings(100, 200, second => -shake(second, 1.01))).grade is :spoiled
}

test "a star that stays off its spot is still round" {
  expect judged(readings(100, 200, _ => 7.0)).grade is :usable
}

test "wild readings just before and just after don't count" {
  wild = readings(0, 300, second => if 100 <= second < 200 { 0.0 } else { -shake(second, 50.0) })
  expect judged(wild).shape.smear == 0.0 and judged(wild).grade is :usable
}

test "calm readings before and after don't save an exposure" {
  calm = readings(0, 999, second => if 100 <= second < 200 { -shake(second, 1.5) } else { 0.0 })
  expect judged(calm).grade is :spoiled
}

test "neither a shift's settling nor its jump counts as smear" {
  events = readings(100, 200, second => if second < 140 {
    3.0
  } else if second <= 180 {
    -shake(second, 40.0)
  } else {
    -2.0
  })

  judgment = judged(events + [dither(140, 40s)])
  expect judgment.shape.smear == 0.0 and judgment.grade is :usable and judgment.shifting == 40s
}

test "the star has to be watched for three quarters of an exposure" {
  expect judged(readings(100, 176, _ => 0.0)).grade is :usable
  expect judged(readings(100, 175, _ => 0.0)).grade is :unjudged
  expect judged(readings(100, 130, _ => 0.0) + readings(170, 200, _ => 0.0)).grade is :unjudged
  expect judged([]).grade is :unjudged
  expect judged([dither(90, 200s)]).grade is :unjudged
}

test "an exposure that went mostly on a shift is neither passed nor failed" {
  size = each(0.0, 5.0)
  log = log_of([start(0), dither(0, 290s), end(300)] + readings(0, 300, at => -shake(at, size)))
  expect log.readings.size == 9
  expect judge(log, log.camera.exposures[0], 1.0).grade is :unjudged
}

test "the star has to be watched for over half of an exposure, shifts and all" {
  expect judged(readings(100, 200, _ => 0.0) + [dither(100, 47s)]).grade is :usable
  expect judged(readings(100, 200, _ => 0.0) + [dither(100, 48s)]).grade is :unjudged
}

test "shifts before and after an exposure change nothing in it" {
  own = readings(100, 200, second => F64(second % 7) + F64(second / 150)) + [dither(150, 5s)]
  others = [each(dither(10, 30s), slew(99, 999ms), dither(200, 9s))]
  expect judged(own + others) == judged(own) and judged(own).grade is :spoiled
}

test "a reading counts for half of the watched time on each side of it" {
  events = [0, 2, 2, 8, 38, 69, 100, 101, 103].map(second => guide(second)) + [dither(102, 0s)]
  expect weights_of(log_of(events).readings) == [1.0, 2.0, 2.0, 18.0, 15.0, 0.0, 0.5, 0.5, 0.0]
}

test "readings that all have one time make no smear" {
  expect judged([guide(150, 9.0), guide(150, -9.0), guide(150)]).shape.smear == 0.0
}
