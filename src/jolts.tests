import math { tau }
import random
import ./events { Event }
import ./helpers { at, dither, guide, log_of, shake, sine }

// Follows 1,000 seconds of this motion, with some noise on top.
fn detector_after(more: [Event], ra: fn(Int) -> F64) -> Detector {
  var rng = random.new(1), detector = Detector.new(1.0)
  events = List.filled_by(1000, i => guide(i, ra(i) + 0.2 * rng.normal(), 0.2 * rng.normal()))
  for reading in log_of(events + more).readings { _ = detector.add(reading) }
  detector
}

fn jolts_in(more: [Event], ra: fn(Int) -> F64) -> List<Jolt> { detector_after(more, ra).jolts }

fn Detector.kicks(self) -> List<Moment> {
  @strays.filter(stray => stray.is_kick).map(kick => kick.at)
}

test "noise, drift and the swing of a gear aren't jolts" {
  period = each(20.0, 120.0, 480.0)
  expect jolts_in([], second => 3.0 * sine(second, period)).is_empty()
  expect jolts_in([], second => 0.1 * F64(second)).is_empty()
}

test "a push is one jolt, which lasts until the star comes back" {
  detector = detector_after([], second => if 300 <= second < 340 { 4.0 } else { 0.0 })
  expect detector.jolts == [Jolt { last_calm: at(299), end: at(339) }]
  expect detector.kicks() == [at(300)]
}

test "minutes of shaking are one jolt" {
  detector =
    detector_after([], second => if 300 <= second < 600 { 4.0 * F64(second % 3 - 1) } else { 0.0 })
  expect detector.jolts == [Jolt { last_calm: at(299), end: at(599) }]
  expect detector.kicks().last() == at(599)
}

test "a star that stays where it was pushed is calm again a minute later" {
  detector = detector_after([], second => if second >= 300 { 4.0 } else { 0.0 })
  expect detector.jolts == [Jolt { last_calm: at(299), end: at(360) }]
  expect detector.kicks() == [at(300)]
}

test "the jump of a shift isn't a jolt" {
  expect jolts_in([dither(300, each(0s, 20s))], second => if second >= 300 { 9.0 } else { 0.0 })
    .is_empty()
}

test "jolts are found by their time" {
  jolts = jolts_in([], second => if second % 200 == 100 { 5.0 } else { 0.0 })
  expect jolts.size == 5
  expect between(jolts, at(300), at(650)).map(jolt => jolt.end) == [at(300), at(500)]
  expect between(jolts, at(301), at(490)).is_empty()
}

test "a jolt is over four times the star's usual wander" {
  (size, count) = each((2.1, 0), (2.3, 1))
  var detector = Detector.new(1.0)
  for second in 0..200 {
    _ = detector.add(Reading { at: at(second), ra: shake(second, 0.5), dec: 0.0 })
  }

  _ = detector.add(Reading { at: at(200), ra: 0.0, dec: size })
  expect detector.jolts.size == count
}

test "a move that nobody watched isn't a jolt" {
  (gap, count) = each((30, 1), (31, 0))
  var detector = Detector.new(1.0)
  for second in 0..=20 {
    _ = detector.add(Reading { at: at(second), ra: 0.0, dec: 0.0 })
  }

  _ = detector.add(Reading { at: at(20 + gap), ra: 9.0, dec: 0.0 })
  expect detector.jolts.size == count
}

// A star that only drifts and follows a worm. Each target has its own drift, and its own share of
// the worm's error. There are dithers, and clouds that hide the star for up to 40 seconds.
fn smooth_readings(seed: u32) -> List<Reading> {
  var rng = random.new(seed), readings = List<Reading>(), second = 0
  (step, swing, period) = (1 + rng.below(4), 8.0 * rng.float(), 300.0 + 300.0 * rng.float())
  for pointing in 0..4 {
    (size, phase) = (swing * (0.3 + 0.7 * rng.float()), tau * rng.float())
    (ra_drift, dec_drift) =
      (0.2 * (rng.float() - 0.5), 0.4 * (rng.float() - 0.5) * F64(rng.below(2)))
    for stretch in 2 * pointing..2 * pointing + 2 {
      second += rng.below(30)
      for index in 0..100 {
        second += if index % 30 == 29 { step + rng.below(37) } else { step }
        time = F64(second)
        ra = size * (tau * time / period + phase).sin() + ra_drift * time + 0.2 * rng.float()
        dec = dec_drift * time + 0.2 * rng.float()
        readings.push(Reading { at: at(second), ra, dec, stretch, pointing })
      }
    }
  }

  readings
}

test "a smoothly moving star has no jolt, unless it's pushed" (seed: u32, stretch: u8) {
  readings = smooth_readings(seed)
  pushed_index = 100 * Int(stretch % 8) + 25
  var smooth = Detector.new(1.0), pushed = Detector.new(1.0)
  for index, reading in readings {
    _ = smooth.add(reading)
    _ = pushed.add(Reading {
      ..reading,
      ra: reading.ra + if index == pushed_index { 40.0 } else { 0.0 },
    })
  }

  expect smooth.jolts.is_empty()
  expect pushed.kicks().first() == readings[pushed_index].at
}

test "a night that begins at the crest of a worm's wave has no jolt as the star speeds up" {
  var detector = Detector.new(1.0)
  for reading in smooth_readings(each(1028, 31_458, 37_576, 47_424)) { _ = detector.add(reading) }
  expect detector.jolts.is_empty()
}

test "a gust that takes a few seconds to build is a jolt" {
  rise = each(2, 4, 8)
  jolts = jolts_in([], second => if 300 <= second < 330 {
    6.0 * F64(min(second - 299, rise)) / F64(rise)
  } else {
    0.0
  })

  expect jolts.size == 1 and at(299) <= jolts[0].last_calm <= at(302)
}

test "a push is found however soon it follows another" {
  again = 340 + each(2, 8, 12, 20)
  detector =
    detector_after([], second => if 300 <= second < 340 or second == again { 4.0 } else { 0.0 })
  expect detector.kicks() == [at(300), at(again)]
}

test "early in the night, a push after missed readings has to be larger, but is still found" {
  (size, count) = each((5.0, 0), (20.0, 1))
  var detector = Detector.new(1.0)
  for second in 0..=40 {
    _ = detector.add(Reading { at: at(second), ra: 0.2 * F64(second % 2), dec: 0.0 })
  }

  _ = detector.add(Reading { at: at(50), ra: size, dec: 0.0 })
  expect detector.jolts.size == count
}

// A star that's still until second 600, and then shakes in one of three ways. Dithers, clouds and
// pauses of a few seconds break the shaking up.
fn lasting_shake(seed: u32) -> List<Reading> {
  var rng = random.new(seed), readings = List<Reading>(), stretch = 0
  (step, size, manner) = ([1, 2, 4, 10][rng.below(4)], 3.0 + 10.0 * rng.float(), rng.below(3))
  (period, spacing, kind) = (4.5 + 30.0 * rng.float(), 100 + 20 * rng.below(20), rng.below(4))
  for second in 0..2400 by step {
    (index, age) = (second / step, (second + spacing - 600 % spacing) % spacing)
    left = if second < 600 { spacing } else { spacing - age }
    if kind == 0 and left == step { stretch += 1 }
    if kind == 1 and left <= 40 { continue }
    turned = tau * match manner {
      0 => F64(index) / 2.0
      1 => F64(index) / period
      else => rng.float()
    }

    reach = if second < 600 or (kind == 2 and left <= 12) { 0.0 } else { size }
    (ra, dec) = (reach * turned.cos() + 0.1 * rng.normal(), reach * turned.sin())
    readings.push(Reading { at: at(second), ra, dec, stretch })
  }

  readings
}

test "shaking that keeps on is calm after ten minutes, and a push is still found in it" (
  seed: u32,
) {
  readings = lasting_shake(seed)
  var detector = Detector.new(1.0)
  for reading in readings {
    expect detector.add(reading) or at(600) <= reading.at <= at(1210)
  }

  expect detector.jolts.size > 0 and detector.jolts.all(jolt => jolt.end < at(1200))

  last = readings[readings.size - 1]
  for second in 1..=4 {
    _ = detector.add(Reading {
      ..last,
      at: last.at + 1s * second,
      ra: if second < 4 { last.ra } else { 500.0 },
    })
  }

  expect detector.kicks().last() == last.at + 4s
}

test "shaking is still shaking while the usual wander has half caught up with it" {
  var detector = Detector.new(1.0)
  for reading in lasting_shake(each(347, 773, 1485, 2019)) { _ = detector.add(reading) }
  expect detector.jolts.all(jolt => jolt.end < at(1200))
}

test "pushes with calm between them are jolts all night" {
  (length, spacing) = each((1, 20), (1, 60), (30, 65), (50, 120))
  detector =
    detector_after([], second => if second >= 60 and second % spacing < length { 4.0 } else { 0.0 })
  expect detector.kicks()
    == List
      .filled_by(1000, second => second)
      .filter(second => second >= 60 and second % spacing == 0)
      .map(at)
}

test "a jolt ends once a drifting star is back on its course" {
  jolts = jolts_in(
    [],
    second => 0.06 * F64(second) + if second >= 300 and second % 60 < 20 { 6.0 } else { 0.0 },
  )
  expect jolts
    == List.filled_by(12, i => Jolt { last_calm: at(299 + 60 * i), end: at(319 + 60 * i) })
}

test "a star that has just taken a new position can be jolted from it" {
  back = each(361..366)
  detector = detector_after([], second => if 300 <= second < back { 4.0 } else { 0.0 })
  expect detector.kicks() == [at(300), at(back)]
}
