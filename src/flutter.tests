import random
import ./drawn { messy_logs }
import ./events { Event }
import ./helpers { at, dither, guide, log_of, shake }
import ./model { flutters_in }

fn flutters_of(events: [Event]) -> List<Flutter> { by_minute(log_of(events).readings) }

fn sizes_of(events: [Event]) -> List<F64> { flutters_of(events).map(flutter => flutter.size) }

fn shaking_at(seconds: [Int]) -> List<Event> {
  List.filled_by(seconds.size, i => guide(seconds[i], shake(i, 1.0)))
}

test "steady motion has no flutter, however unevenly it's read" {
  steady = [0, 1, 4, 8, 9, 16].map(second => guide(second, 2.0 * F64(second), -F64(second)))
  expect sizes_of(steady).map(size => size.round_to(9)) == [0.0]
}

test "flutter is a distance in RA and Dec together" {
  events = List.filled_by(5, i => guide(i, 3.0 * F64(i % 2), 4.0 * F64(i % 2)))
  expect flutters_of(events) == [Flutter { minute: at(0), size: 5.0 }]
}

test "a minute has the middle flutter, or the lower of two, and needs three" {
  // The flutters are 1, 2, 3 and 4.
  events = List.filled_by(6, i => guide(i, [0.0, 0.0, 2.0, 8.0, 20.0, 40.0][i]))
  expect sizes_of(events) == [2.0] and sizes_of(events[1..]) == [3.0]
  expect sizes_of(events[2..]).is_empty() and sizes_of([]).is_empty()
}

test "a flutter belongs to its own reading's minute" {
  expect flutters_of(shaking_at([59, 60, 90, 119, 120])) == [Flutter { minute: at(60), size: 2.0 }]
}

test "a reading has no flutter beside a long gap or a shift" {
  expect sizes_of(shaking_at([30, 60, 61, 62, 92])) == [2.0]
  expect sizes_of(shaking_at(each([29, 60, 61, 62, 92], [30, 60, 61, 62, 93]))).is_empty()
  expect sizes_of(shaking_at([0, 2, 4, 6, 8]) + [dither(each(1, 7), 0s)]).is_empty()
}

test "readings with the same time count as one, at their mean" {
  expect sizes_of(shaking_at([0, 0, 1, 1, 2, 2, 3, 3, 4, 4])) == [0.0]
  expect sizes_of(shaking_at([0, 1, 1, 1, 2, 3])).is_empty()
}

test "the flutters are those of a plain model" (seed: u32) {
  events = messy_logs(seed)[0]
  (found, expected) = (flutters_of(events), flutters_in(events, at(0), at(600)))
  expect found.size == expected.size
  for i, (minute, size) in expected {
    expect found[i].minute == minute and found[i].size.is_near(size, 1e-9)
  }
}

test "the flutters of a part of a log owe nothing to the rest of it" (seed: u32) {
  var rng = random.new(seed)
  log = log_of(messy_logs(seed)[0])
  whole = by_minute(log.readings)
  for _ in 0..50 {
    from = rng.below(500)
    part = log.readings_between(at(from), at(from + rng.below(300)))
    expect of_part(part, whole) == by_minute(part)
  }
}
