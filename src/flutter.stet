// Measures how much one mount's star shakes from each reading to the next.
import sorted
import ./log { Reading, is_in_order, longest_gap }

// With fewer flutters than this, a minute has none.
const fewest_flutters = 3

// A mount's flutter in the clock minute that begins at `minute`, in arcseconds.
pub data Flutter { minute: Moment, size: F64 }

pub spec fn are_in_order(flutters: [Flutter]) -> Bool {
  every i in 0..flutters.size {
    every j in 0..i { flutters[j].minute <= flutters[i].minute }
  }
}

// Returns the readings with those that share a time made into one, at their mean.
fn merged(readings: [Reading]) -> List<Reading> {
  claim if is_in_order(readings) { is_in_order(result) }
  claim every one in result {
    any reading in readings { reading.at == one.at }
  }

  var found = List<Reading>(), done: Size = 0
  for tied in readings.chunks_by(reading => reading.at) {
    invariant if is_in_order(readings) {
      is_in_order(found) and every earlier in found {
        every i in done..readings.size {
          earlier.at <= readings[i].at and earlier.pointing <= readings[i].pointing
        }
      }
    }

    ra = tied.sum(reading => reading.ra) / F64(tied.size)
    dec = tied.sum(reading => reading.dec) / F64(tied.size)
    found.push(Reading { ..readings[done], ra, dec })
    done += tied.size
  }

  found
}

// Returns how far a reading is from where steady motion between these two would put the star.
fn departure(before: Reading, reading: Reading, after: Reading) -> F64 {
  share = (reading.at - before.at).float_seconds() / (after.at - before.at).float_seconds()
  ra = reading.ra - (before.ra + (after.ra - before.ra) * share)
  dec = reading.dec - (before.dec + (after.dec - before.dec) * share)
  ra.hypot(dec)
}

// Returns the flutter of each minute that has one, in order, going by these readings alone.
pub fn by_minute(readings: [Reading]) -> List<Flutter> {
  claim every flutter in result {
    any reading in readings { reading.at.round_down(1m) == flutter.minute }
  }

  claim if is_in_order(readings) { are_in_order(result) }

  seen = merged(readings)
  var found = List<Flutter>(), sizes = List<F64>(), done = 0
  for run in seen.chunks_by(reading => reading.at.round_down(1m)) {
    invariant if is_in_order(seen) {
      are_in_order(found) and every earlier in found {
        every i in done..seen.size { earlier.minute <= seen[i].at.round_down(1m) }
      }
    }

    minute = seen[done].at.round_down(1m)
    sizes.clear()
    for i in max(done, 1)..min(done + run.size, seen.size - 1) {
      if seen[i].follows(seen[i - 1]) and seen[i + 1].follows(seen[i]) {
        sizes.push(departure(seen[i - 1], seen[i], seen[i + 1]))
      }
    }

    done += run.size
    if sizes.size < fewest_flutters { continue }
    middle = (sizes.size - 1) / 2
    sorted.select_nth(edit sizes, middle, (a, b) => a < b)
    found.push(Flutter { minute, size: sizes[middle] })
  }

  found
}

// Brings a log's flutters up to date, if its readings from before `changed_at` are as they were.
pub fn update(edit flutters: List<Flutter>, readings: [Reading], changed_at: Moment) {
  proved require are_in_order(flutters) and is_in_order(readings)

  claim are_in_order(flutters)

  // A reading bears on the flutters of those on each side of it.
  from = (changed_at - longest_gap).round_down(1m)
  needed = readings[readings.partition_point(reading => reading.at < from - longest_gap)..]
  flutters.truncate(flutters.partition_point(flutter => flutter.minute < from))
  flutters.append(by_minute(needed).filter(flutter => flutter.minute >= from))
}

// Returns `by_minute` of a part of a log, given the whole log's flutters. Only the minutes of the
// part's first and last readings can differ from those.
pub fn of_part(readings: [Reading], whole: [Flutter]) -> List<Flutter> {
  proved require is_in_order(readings) and are_in_order(whole)

  claim every flutter in result {
    readings.size > 0
      and readings[0].at.round_down(1m) <= flutter.minute <= readings[readings.size - 1].at
  }

  first = readings.first() else return []
  from = first.at.round_down(1m) + 1m
  to = readings[readings.size - 1].at.round_down(1m)
  if from >= to { return by_minute(readings) }

  // Each of those two also needs the nearest reading from beyond it.
  after_first = readings[readings.partition_point(reading => reading.at < from)].at
  before_last = readings[readings.partition_point(reading => reading.at < to) - 1].at
  by_minute(readings[..readings.partition_point(reading => reading.at <= after_first)])
    + between(whole, from, to)
    + by_minute(readings[readings.partition_point(reading => reading.at < before_last)..])
}

pub fn size_in(flutters: [Flutter], minute: Moment) -> F64? {
  claim if result is some(size) {
    any flutter in flutters { flutter.minute == minute and identical(flutter.size, size) }
  }

  found = try flutters.get(flutters.partition_point(flutter => flutter.minute < minute))
  if found.minute == minute { found.size } else { none }
}

// Returns the flutters of the minutes that overlap the time from `start` up to `end`.
pub fn between(flutters: [Flutter], start: Moment, end: Moment) -> [Flutter] {
  proved require are_in_order(flutters)

  claim identical(
    result,
    flutters.filter(flutter => start < flutter.minute + 1m and flutter.minute < end),
  )

  later = flutters[flutters.partition_point(flutter => flutter.minute + 1m <= start)..]
  later[..later.partition_point(flutter => flutter.minute < end)]
}
