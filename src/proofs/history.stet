// The lemmas behind the claims on a History.
part of history

proof fn one_more(readings: [Reading], next: Reading, pointing: Int, until: Moment) {
  require every reading in readings { reading.at <= next.at }

  spec before = micros_on_target(readings, pointing, until)
  spec after = micros_on_target(readings + [next], pointing, until)
  claim before <= after and (next.at <= until or before == after)
}

proof fn later_is_longer(readings: [Reading], pointing: Int, earlier: Moment, later: Moment) {
  require is_in_order(readings), earlier <= later
  decreases readings.size

  claim 0
    <= micros_on_target(readings, pointing, earlier)
    <= micros_on_target(readings, pointing, later)

  if readings.last() is some(last) {
    spec rest = readings[..readings.size - 1]
    later_is_longer(rest, pointing, earlier, later)
  }
}

// A new reading takes no watched time away, and adds its gap if it follows the last one.
proof fn watching_adds_time(readings: [Reading], next: Reading) {
  require is_in_order(readings + [next])

  spec all = readings + [next]
  spec now = micros_on_target(all, next.pointing, next.at)
  claim every pointing: Size {
    every until: Moment {
      micros_on_target(readings, pointing, until) <= micros_on_target(all, pointing, until)
    }
  } by {
    one_more(readings, next, pointing, until)
  }

  claim every until: Moment {
    if until <= next.at { 0 <= micros_on_target(all, next.pointing, until) <= now }
  } by {
    later_is_longer(all, next.pointing, until, next.at)
  }

  claim if readings.last() is some(last) and last.pointing == next.pointing and next.follows(last) {
    now == micros_on_target(readings, last.pointing, last.at) + (next.at - last.at).micros()
  }

  if readings.last() is some(last) {
    prove identical(
      readings.filter(reading => reading.pointing == next.pointing and reading.at <= last.at),
      readings.filter(reading => reading.pointing == next.pointing and reading.at <= next.at),
    )
  }
}
