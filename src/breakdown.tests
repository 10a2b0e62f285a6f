import ./events { Event }
import ./helpers { dither, end, exposures, night_of, readings, start, worm_wave }

fn seconds(breakdown: Breakdown) -> List<Int> {
  Outcome.all.map(outcome => breakdown.time(outcome) / 1_000_000)
}

fn breakdown_of(events: List<Event>) -> Breakdown { Breakdown.of(night_of([events]).verdicts[0]) }

test "spoiled time goes to its cause, apart from the shifts in it" {
  breakdown = breakdown_of(
    exposures(9) + readings(0, 1800, second => 4.0 * worm_wave(second)) + [dither(1610, 15s)]
  )
  expect seconds(breakdown) == [0, 1785, 0, 0, 0, 0, 15, 0]
  expect breakdown.total() == 1800 * 1_000_000 and breakdown.worst_fault() == :gears
}

test "what's still too early to tell is unexplained" {
  breakdown = breakdown_of(exposures(6) + readings(0, 1200, second => 4.0 * worm_wave(second)))
  expect seconds(breakdown) == [0, 0, 0, 0, 0, 1200, 0, 0]
  expect breakdown.worst_fault() == :unexplained
}

test "an exposure that's open, abandoned or unwatched isn't usable" {
  events = [start(0), end(100), start(100), start(300), end(600), start(1000)]
  breakdown = breakdown_of(events + readings(0, 300, _ => 0.0) + readings(1000, 1051, _ => 0.0))
  expect seconds(breakdown) == [100, 0, 0, 0, 0, 0, 0, 550]
  expect breakdown.worst_fault() is none
}

test "the rounded minutes add up, and none is far off" (times: [u32; outcome_count]) {
  var breakdown = Breakdown { times: [0; outcome_count] }
  for index, time in times { breakdown.times[index] = time }
  expect breakdown.tenths().sum(row => row.1) == to_tenths(breakdown.total())
  for (outcome, tenths) in breakdown.tenths() {
    expect (tenths * 6_000_000 - breakdown.time(outcome)).abs() < 6_000_000
  }
}

test "back-to-back exposures both count if the second's start is written before the first's end" {
  events = [start(0), start(200), end(200), end(400)] + readings(0, 400, _ => 0.0)
  expect seconds(breakdown_of(events)) == [400, 0, 0, 0, 0, 0, 0, 0]
}

test "wind and rough air count together in what cost the most" {
  // Drift cost 5.
  for (wind, rough) in [(3, 3), (0, 6), (6, 0), (2, 2), (0, 4)] {
    worst = Breakdown { times: [9, 0, 5, wind, rough, 0, 0, 0] }.worst_fault()
    expect worst == if wind + rough > 5 { Fault.weather } else { :alignment }
  }
}
