// When rough air is blamed.
import random
import ../blame { Cause }
import ../drawn { rough_air_logs, rough_air_ranch }
import ../helpers { end, night_of, readings, sine, start }
import ../model { rough_minutes_in }
import ./setup { causes }

test "an exposure's rough minutes are a plain model's, from the lines of its own time" (seed: u32) {
  (logs, mount) = (rough_air_logs(seed), seed % 5)
  night = night_of(logs, rough_air_ranch())
  for verdict in night.verdicts[mount] {
    evidence = night.evidence(mount, verdict.exposure) else continue
    expected =
      rough_minutes_in(logs, rough_air_ranch(), mount, verdict.exposure.start, verdict.exposure.end)
    expect evidence.rough_minutes.map(rough => rough.minute) == expected.map(pair => pair.0)
    expect verdict.cause != :rough_air or not expected.is_empty()
  }
}

// The tests on nights of rough air would say little if these never came up.
test "nights of rough air have exposures that rough air spoiled, and others that it didn't" {
  verdicts = List
    .filled_by(10, seed => {
      night_of(rough_air_logs(u32(seed)), rough_air_ranch()).verdicts.join([])
    })
    .join([])

  for cause in [Cause.rough_air, :gear(0), :drift, :wind, :unexplained] {
    expect verdicts.count(verdict => verdict.cause == cause) >= 5
  }
}

test "without my neighbors, there's no rough air, and my judgments are the same" (seed: u32) {
  logs = rough_air_logs(seed)
  (shared, alone) = (night_of(logs, rough_air_ranch()), night_of(logs[..1], rough_air_ranch()))
  expect alone.spells(0).is_empty() and not causes(alone).has(:rough_air)
  expect alone.verdicts[0].map(verdict => verdict.judgment)
    == shared.verdicts[0].map(verdict => verdict.judgment)
}

test "a slow wobble is never put down to rough air" (seed: u32) {
  // The shaking alone is too small to spoil the exposure.
  var rng = random.new(seed)
  (period, size, phase) = (75.0 + 500.0 * rng.float(), 2.5 + 6.0 * rng.float(), rng.below(600))
  logged = [start(0), end(300)]
    + readings(0, 300, second => { size * sine(second + phase, period) + 1.2 * F64(second % 2) })

  night = night_of([logged, logged])
  expect night.spells(0).size == 1 and causes(night) != [some(Cause.rough_air)]
}
