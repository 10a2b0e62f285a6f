// When drift is blamed.
import math { tau }
import random
import ../blame { Cause }
import ../events { Event }
import ../helpers { at, end, exposures, guide, night_of, readings, slew, start }
import ./setup { cause_in_noise, causes, polar, small_bumps }

test "drift is still drift, however many small jolts break it up" (seed: u32) {
  var rng = random.new(seed)
  (length, bumps) = (300 * (1 + rng.below(4)), small_bumps(edit rng))

  // Drift in RA is only named once the worm has turned.
  angle = if length > 900 { tau * rng.float() } else { tau / 4.0 }
  rate = polar((5.0 + 10.0 * rng.float()) / F64(length), angle)
  expect cause_in_noise(length, 1 + rng.below(2), edit rng, second => {
    bumps.added_to(second, rate.ra * F64(second), rate.dec * F64(second))
  }) == :drift
}

test "an exposure is drift exactly when its star drifted while it was watched" (seed: u32) {
  // Behind each cloud a still star jumps, always the same way, and a drifting one goes on.
  var rng = random.new(seed)
  (clouds, clear, is_drifting) = (1 + rng.below(10), 160 + rng.below(100), rng.below(2) == 0)
  var logged: List<Event> = [start(0)], second = 0
  for piece in 0..=clouds {
    if piece > 0 { second += 30 + rng.below(15) }
    for _ in 0..clear / 2 {
      dec = if is_drifting { 0.02 * F64(second) } else { 4.0 * F64(piece) }
      logged.push(guide(second, 0.2 * rng.normal(), dec + 0.2 * rng.normal()))
      second += 2
    }
  }

  expect causes(night_of([logged + [end(second)]]))[0]
    == if is_drifting { Cause.drift } else { :unexplained }
}

test "a cloud over two drifting mounts isn't a gust" {
  seen = readings(0, 100, second => 0.07 * F64(second))
    + readings(125, 200, second => 0.07 * F64(second))
  night = night_of([exposures(1) + seen, seen])
  expect night.telescopes[0].jolts_between(at(0), at(200)).is_empty()
}

test "steady drift on a new target isn't the wind" {
  drifting = List.filled_by(50, i => guide(204 + 4 * i, 0.0, F64(i)))
  logged = exposures(2) + readings(0, 200, _ => 0.0) + [slew(200, 0s)] + drifting
  expect causes(night_of([logged, logged])) == [none, some(Cause.drift)]
}
