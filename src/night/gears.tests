// When a gear is blamed, and what's too early to tell before that.
import math { tau }
import random
import ../blame { Cause }
import ../events { Event }
import ../helpers {
  dither, end, exposures, guide, night_of, ranch_with, readings, sine, slew, start, worm_wave,
}
import ../ranch { Gear }
import ../shape { Point }
import ./setup { cause_in_noise, causes, polar, small_bumps }

test "a bad worm is blamed from the first exposure that ends after its third turn" {
  night = night_of([exposures(8) + readings(0, 1600, second => 4.0 * worm_wave(second))])
  expect causes(night)
    == List.filled(6, some(Cause.likely_gear(0))) + List.filled(2, some(Cause.gear(0)))
}

test "after a slew, the worm has to be watched again" {
  logged = exposures(10) + readings(0, 2000, second => 4.0 * worm_wave(second)) + [slew(1600, 0s)]
  expect causes(night_of([logged]))[7..] == [some(Cause.gear(0)), :too_early, :too_early]
}

// Returns the causes in the first half hour of a mount whose worm is its only fault. Its other
// gear is a sound pulley, and it dithers before each exposure.
fn causes_with_pulley(period: F64, pulley: F64, size: F64, phase: Int, length: Int) -> List<Cause> {
  gears: List<Gear> = [Gear { name: "worm", period }, Gear { name: "pulley", period: pulley }]
  var events = List<Event>()
  for second in 0..1800 by 2 {
    age = second % (length + 20)
    if age == 0 { events.extend([dither(second, 15s), end(second)]) }
    if age == 20 { events.push(start(second)) }
    events.push(guide(second, size * sine(second + phase, period)))
  }

  causes(night_of([events], ranch_with(gears))).filter_map(cause => cause)
}

test "a sound pulley isn't blamed for a worm that has yet to turn once" {
  found = causes_with_pulley(598.0, 122.0, 14.0, 485, 120)
  expect not found.has(:gear(1)) and not found.has(:likely_gear(1))
}

test "nothing but the worm is blamed on a mount that has no other fault" (seed: u32) {
  var rng = random.new(seed)
  (period, pulley) = (380.0 + 220.0 * rng.float(), 50.0 + 80.0 * rng.float())
  (size, phase) = (2.0 + 14.0 * rng.float(), rng.below(600))
  for length in [30, 60, 90, 120, 300] {
    expect causes_with_pulley(period, pulley, size, phase, length)
      .all(cause => cause is :gear(0) | :likely_gear(0) | :too_early)
  }
}

// This test and the next each fail on 1 or 2 seeds in 10,000, such as 13102 here and 6315 there. A
// push that's hard to make out against the worm leaves the exposure unexplained, or gives it to the
// wind. That's a limit in README.md, and a real night can do it, so those inputs stay in.
test "a worm's first turn is still too early to tell, however many small jolts break it up" (
  seed: u32,
) {
  var rng = random.new(seed)
  (bumps, size, phase) = (small_bumps(edit rng), 3.0 + 3.0 * rng.float(), rng.below(400))
  expect cause_in_noise(300, 1 + rng.below(2), edit rng, second => {
    bumps.added_to(second, size * worm_wave(second + phase), 0.0)
  }) == :too_early
}

fn cause_after_push_in_dec(seed: u32) -> Cause? {
  var rng = random.new(seed)
  (from, length, phase) = (40 + rng.below(260), 1 + rng.below(40), rng.below(400))
  cause_in_noise(300, 1 + rng.below(2), edit rng, second => {
    Point {
      ra: 4.0 * worm_wave(second + phase),
      dec: if from <= second < from + length { 4.0 } else { 0.0 },
    }
  })
}

// This fails on rare seeds too, as is said above. Renaming or moving a test draws other seeds for
// it, so that alone can bring one up.
test "one long push in Dec doesn't take a worm's first turn" (seed: u32) {
  expect cause_after_push_in_dec(seed) == :too_early
}

// The right answer is "too early to tell". This records what the program says today.
test "a known limit: a push that's hard to make out can leave a worm's first turn unexplained" {
  expect cause_after_push_in_dec(1_852_765_996) == :unexplained
}

test "a snag is never too early to tell, nor drift, however it comes and goes" (seed: u32) {
  var rng = random.new(seed)
  (length, size) = (60 * (2 + rng.below(5)), polar(6.0 + 6.0 * rng.float(), tau * rng.float()))
  (from, rise) = (length / 3 + rng.below(length / 3), 1 + rng.below(6))
  (until, left) = (from + 20 + rng.below(length), [0.0, 0.4, -0.4][rng.below(3)])
  expect cause_in_noise(length, 1, edit rng, second => {
    share = if second < until { F64((second - from).clamp(0, rise)) / F64(rise) } else { left }
    Point { ra: share * size.ra, dec: share * size.dec }
  }) == :unexplained
}
