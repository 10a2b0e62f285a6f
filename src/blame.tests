import random
import ./helpers { at, padded, shake, sine, worm_wave }
import ./shape { Shape }

// An exposure of 300 seconds, with some noise on top of this motion.
fn exposure_of(motion: fn(Int) -> (F64, F64)) -> List<Reading> {
  var rng = random.new(3)
  List.filled_by(300, second => {
    (ra, dec) = motion(second)
    Reading { at: at(second), ra: ra + 0.2 * rng.normal(), dec: dec + 0.2 * rng.normal() }
  })
}

// A fit with a fast gear that's sound, and a worm with this amplitude.
fn fit_with(turns: Int, amplitude: F64) -> Fit {
  waves: List<Wave> = [
    Wave { period: 50s, turns: 9 },
    Wave { period: 400s, turns, sine: amplitude },
  ]
  Fit { at: at(299), since: at(-4000), pointing: 0, waves, ra_drift: 0.0, dec_drift: 0.0 }
}

// The first `gusts` of the jolts were shared from their first kick on.
fn evidence_of(readings: [Reading], fit: Fit, jolts: [Jolt] = [], gusts: Size = 0) -> Evidence {
  from readings

  felt = List.filled_by(jolts.size, i => FeltJolt {
    span: jolts[i],
    gust: if i < gusts { Gust { span: jolts[i], push: none } } else { none },
  })

  Evidence { readings, fit, jolts: felt, rough_minutes: [], tolerance: 1.0 }
}

fn cause_of(readings: [Reading], fit: Fit, jolts: [Jolt] = [], gusts: Size = 0) -> Cause {
  evidence_of(readings, fit, jolts, gusts).cause(Shape.of(readings).direction)
}

fn jolt(from: Int, to: Int) -> Jolt { Jolt { last_calm: at(from - 1), end: at(to) } }

test "a gear is blamed after three turns, and nothing is blamed in its place before that" {
  readings = exposure_of(second => (3.0 * worm_wave(second), 0.0))
  expect cause_of(readings, fit_with(0, 0.0)) is :too_early
  expect cause_of(readings, fit_with(each(1, 2), 3.0)) is :too_early
  expect cause_of(readings, fit_with(3, 3.0)) == :gear(1)
}

test "drift in RA waits for one turn of the slowest gear, but drift in Dec doesn't" {
  in_ra = exposure_of(second => (0.02 * F64(second), 0.0))
  in_dec = exposure_of(second => (0.0, 0.02 * F64(second)))
  expect cause_of(in_ra, fit_with(0, 0.0)) is :too_early
  expect cause_of(in_ra, fit_with(1, 0.0)) is :drift
  expect cause_of(in_dec, fit_with(0, 0.0)) is :drift
}

test "a gear that turns twice in the exposure doesn't wait for a slower one" {
  readings = exposure_of(second => (3.0 * worm_wave(8 * second), 0.0))
  waves: List<Wave> = [Wave { period: 50s, turns: 9, sine: 3.0 }, Wave { period: 400s, turns: 0 }]
  fit = Fit { ..fit_with(0, 0.0), waves }
  expect cause_of(readings[..102], fit) == :gear(0)
  expect cause_of(readings[..100], fit) is :too_early
}

test "the larger of two faults is blamed" {
  expect cause_of(
    exposure_of(second => (3.0 * worm_wave(second) - 0.005 * F64(second), 0.0)),
    fit_with(3, 3.0),
  ) == :gear(1)
  expect cause_of(
    exposure_of(second => (worm_wave(second) - 0.03 * F64(second), 0.0)),
    fit_with(3, 1.0),
  ) is :drift
}

test "a jolt is only the wind if it's a gust" {
  readings = exposure_of(second => if second >= 250 { (4.0, 3.0) } else { (0.0, 0.0) })
  push = [jolt(250, 299)]
  expect cause_of(readings, fit_with(3, 0.0), push, gusts: 1) is :wind
  expect cause_of(readings, fit_with(3, 0.0), push) is :unexplained
}

test "the step that a snag leaves isn't drift" {
  readings = exposure_of(second => (0.0, if second >= 150 { 5.0 } else { 0.0 }))
  expect cause_of(readings, fit_with(3, 0.0), [jolt(150, 210)]) is :unexplained
}

test "a gear with a bad record isn't blamed for a smear that doesn't match its wave" {
  readings = exposure_of(second => (-shake(second, 4.0), 0.0))
  expect cause_of(readings, fit_with(9, 3.0)) is :unexplained
}

test "the shares add up to the whole smear" {
  readings = exposure_of(second => {
    (2.0 * worm_wave(second) + if 40 <= second <= 60 { 6.0 } else { 0.0 }, 0.01 * F64(second))
  })

  evidence = evidence_of(readings, fit_with(3, 2.0), [jolt(40, 60)], gusts: 1)
  parts = evidence.parts(Shape.of(readings).direction)
  shares = [parts.gears, parts.drift, parts.wind, parts.doubtful, parts.rest].map(
    part => parts.share(part)
  )
  expect shares.sum().is_near(1.0, 1e-9) and parts.share(parts.rest).abs() < 0.05
}

test "a gust is measured from the calm readings on its own side of a shift" {
  readings = List.filled_by(200, second => Reading {
    at: at(second),
    ra: if 150 <= second < 170 { 6.0 } else { 0.0 },
    dec: 0.0,
    stretch: second / 100,
  })

  evidence = evidence_of(readings, fit_with(3, 0.0), [jolt(150, 169)], gusts: 1)
  parts = evidence.parts(Shape.of(readings).direction)
  expect parts.wind[160].is_near(6.0, 1e-9) and parts.share(parts.wind).is_near(1.0, 1e-9)
}

test "a gear that can't be blamed yet has no part of its own" {
  readings = exposure_of(second => (3.0 * worm_wave(second), 0.0))
  evidence = evidence_of(readings, fit_with(2, 3.0))
  parts = evidence.parts(Shape.of(readings).direction)
  expect parts.share(parts.gears) == 0.0 and parts.share(parts.doubtful) > 0.95
}

// Returns the smear and each cause's share of it, if the first of these jolts is a gust.
fn figures_of(readings: [Reading], turns: Int, jolts: [Jolt]) -> List<F64> {
  shape = Shape.of(readings)
  evidence = evidence_of(readings, fit_with(turns, 2.0), jolts, gusts: 1)
  parts = evidence.parts(shape.direction)
  [shape.smear] + [parts.gears, parts.drift, parts.wind, parts.doubtful, parts.rest].map(part => {
    parts.share(part)
  })
}

test "readings that add no time change neither the smear nor any cause's share" (seed: u32) {
  // The second jolt may leave too little of the exposure calm to give a slope.
  var rng = random.new(seed)
  (from, length, turns) = (rng.below(50), 1 + rng.below(30), rng.below(4))
  jolts = [jolt(from, from + length), jolt(90, 90 + rng.below(210))].first_items(rng.below(3))
  readings = exposure_of(second => {
    push = if jolts.any(each => each.covers(at(second))) { 6.0 } else { 0.0 }
    (3.0 * worm_wave(second) + push, 0.02 * F64(second) + worm_wave(3 * second))
  })

  expected = figures_of(readings, turns, jolts)
  for i, figure in figures_of(padded(readings, seed), turns, jolts) {
    expect figure.is_near(expected[i], 1e-6)
  }
}

test "nothing that the star does in Dec is ever put in doubt" (seed: u32) {
  var rng = random.new(seed)
  (size, period, slope) = (2.0 + 4.0 * rng.float(), 5.0 + 600.0 * rng.float(), 0.02 * rng.float())
  ra_size = 4.0 * rng.float() * F64(rng.below(2))
  (fit, jolts) = (fit_with(rng.below(4), ra_size), [jolt(40, 60)].first_items(rng.below(2)))
  readings = exposure_of(second => {
    (ra_size * worm_wave(second), size * sine(second, period) + slope * F64(second))
  })

  direction = Shape.of(readings).direction
  only_ra = readings.map(reading => Reading { ..reading, dec: 0.0 })
  expected = evidence_of(only_ra, fit, jolts).parts(direction).doubtful
  parts = evidence_of(readings, fit, jolts).parts(direction)
  for i, value in parts.doubtful {
    expect value.is_near(expected[i], 1e-9)
    expect (value + parts.gears[i] + parts.drift[i] + parts.rest[i]).is_near(parts.motion[i], 1e-9)
  }

  expect ra_size > 0.0 or cause_of(readings, fit, jolts) is not :too_early
}

fn rough(minutes: [Int]) -> List<Flutter> {
  minutes.map(minute => Flutter { minute: at(60 * minute), size: 3.0 })
}

// The mount's gears are sound, and it has no jolts.
fn in_rough_air(readings: [Reading], minutes: [Int] = [0, 1, 2, 3, 4]) -> Evidence {
  Evidence { ..evidence_of(readings, fit_with(3, 0.0)), rough_minutes: rough(minutes) }
}

const along_ra = Point { ra: 1.0, dec: 0.0 }

test "rough air takes quick motion in its own minutes, even if that was too early to tell" {
  readings = exposure_of(second => (shake(second, 1.5), 0.0))
  fit = fit_with(each(0, 3), 0.0)
  parts = Evidence { ..in_rough_air(readings, [1, 2, 4]), fit }.parts(along_ra)
  expect parts.share(parts.rough_air).is_near(0.6, 0.03)
}

test "rough air takes next to nothing of a slow wobble" {
  parts = in_rough_air(exposure_of(second => (3.0 * worm_wave(3 * second), 0.0))).parts(along_ra)
  expect parts.share(parts.rough_air) < 0.1
}

test "the average takes in readings that are 15 seconds away, and no more" {
  for (step, share) in [(15, 1.3), (16, 0.0)] {
    readings = List.filled_by(19, i => Reading { at: at(step * i), ra: shake(i, 1.5), dec: 0.0 })
    parts = in_rough_air(readings).parts(along_ra)
    expect parts.share(parts.rough_air).is_near(share, 0.05)
  }
}

test "a snag in rough air gives it nothing" {
  readings = List.filled_by(300, second => {
    Reading { at: at(second), ra: if 100 <= second <= 120 { 6.0 } else { 0.0 }, dec: 0.0 }
  })

  snag = FeltJolt { span: jolt(100, 120), gust: none }
  parts = Evidence { ..in_rough_air(readings), jolts: [snag] }.parts(along_ra)
  expect parts.rough_air.all(value => value.is_near(0.0, 1e-9))
}

test "rough air has just the quick part of what was left, and the others keep theirs" (seed: u32) {
  var rng = random.new(seed)
  (from, shift, minutes) =
    (rng.below(250), rng.below(400), [0, 1, 2, 3, 4].filter(_ => rng.below(3) > 0))
  jolts = [jolt(from, from + rng.below(20)), jolt(280, 285)].first_items(rng.below(3))
  readings = exposure_of(
    second => (2.0 * worm_wave(second) + shake(second, 1.5), 0.02 * F64(second))
  )
    .filter(_ => rng.below(3) == 0)
    .map(reading => Reading { ..reading, stretch: if reading.at < at(shift) { 0 } else { 1 } })
  calm = evidence_of(readings, fit_with(rng.below(4), 2.0), jolts, gusts: 1)
  direction = Shape.of(readings).direction
  before = calm.parts(direction)
  after = Evidence { ..calm, rough_minutes: rough(minutes) }.parts(direction)
  expect (after.motion, after.gears, after.drift, after.wind)
    == (before.motion, before.gears, before.drift, before.wind)

  left = plus(before.rest, before.doubtful)
  for i, reading in readings {
    expect (after.rough_air[i] + after.rest[i] + after.doubtful[i]).is_near(left[i], 1e-9)

    var sum = 0.0, light = 0.0
    for j, other in readings {
      if (other.at - reading.at).seconds().abs() > 15 or other.stretch != reading.stretch {
        continue
      }

      between = readings[min(i, j)..=max(i, j)]
      if between.any(passed => jolts.any(each => each.covers(passed.at))) { continue }
      (sum, light) = (sum + before.weights[j] * left[j], light + before.weights[j])
    }

    is_rough = minutes.has((reading.at - at(0)).seconds() / 60) and light > 0.0
    expect after.rough_air[i].is_near(if is_rough { left[i] - sum / light } else { 0.0 }, 1e-9)
  }
}

test "rough air loses a tie" {
  // Each of the two minutes has the same motion, and all of it is quick.
  readings = [(0, -2.0), (2, 2.0), (4, -2.0), (60, -2.0), (62, 2.0), (64, -2.0)].map(
    ((second, ra)) => { Reading { at: at(second), ra, dec: 0.0 } }
  )

  parts = in_rough_air(readings, [0]).parts(along_ra)
  expect parts.share(parts.rough_air) == parts.share(parts.rest)
  expect in_rough_air(readings, [0]).cause(along_ra) is :unexplained
  expect in_rough_air(readings, [0, 1]).cause(along_ra) is :rough_air
}
