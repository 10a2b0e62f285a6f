// What the tests build logs from. Their times are seconds into a night.
import math { tau }
import random
import ./events { Event }
import ./log { Log, Reading }
import ./night { Night }
import ./ranch { Gear, Mount, Ranch }

pub fn at(second: Int) -> Moment { Moment.from_seconds(1_799_460_000 + second) }

pub fn guide(second: Int, ra: F64 = 0.0, dec: F64 = 0.0) -> Event {
  Event { at: at(second), action: :guide(ra, dec) }
}

pub fn start(second: Int) -> Event { Event { at: at(second), action: :start } }
pub fn end(second: Int) -> Event { Event { at: at(second), action: :end } }

pub fn dither(second: Int, settle: Duration) -> Event {
  Event { at: at(second), action: :shift(:dither, settle) }
}

pub fn slew(second: Int, settle: Duration) -> Event {
  Event { at: at(second), action: :shift(:slew, settle) }
}

pub fn log_of(events: [Event]) -> Log {
  var log = Log.new()
  for event in events.sorted_by(event => (event.at, event.action is not :shift(_, _))) {
    log.add(event)
  }

  log
}

// Ann's mount, which has a worm gear that turns in 400 seconds.
pub fn mount(name: Str, east: F64 = 0.0) -> Mount {
  Mount { name, owner: "Ann", east, north: 0.0, gears: [Gear { name: "worm", period: 400.0 }] }
}

// That gear's error, with an amplitude of 1.
pub fn worm(second: Int) -> F64 { (tau * F64(second) / 400.0).sin() }

// Returns a reading for each second from `from` up to `to`.
pub fn readings(from: Int, to: Int, ra: fn(Int) -> F64) -> List<Event> {
  List.filled_by(to - from, i => guide(from + i, ra(from + i)))
}

// Returns the same light in more readings. Those in one spell are logged many times over, and a
// wild one comes long after the last.
pub fn padded(plain: [Reading], seed: u32) -> List<Reading> {
  var rng = random.new(seed)
  (from, copies) = (plain[rng.below(plain.size)].at, 2 + rng.below(40))
  last = plain[plain.size - 1]
  plain.flat_map(reading => {
    List.filled(if from <= reading.at < from + 40s { copies } else { 1 }, reading)
  })
    + [
      Reading {
        ..last,
        at: last.at + 31s,
        ra: 90.0,
        dec: -70.0,
        stretch: last.stretch + rng.below(2),
      },
    ]
}

// Returns back-to-back exposures of 200 seconds from the start of the night.
pub fn exposures(count: Size) -> List<Event> {
  List.filled_by(2 * count, i => if i % 2 == 0 { start(100 * i) } else { end(100 * (i + 1)) })
}

// Returns a night of mounts M0, M1 and so on, which stand this many meters apart, with these logs.
pub fn night_of(logs: [List<Event>], spacing: F64 = 5.0) -> Night {
  mounts = List.filled_by(logs.size, i => mount("M{i}", spacing * F64(i)))
  var night = Night.new(Ranch { name: "Mesa", mounts })
  for index, events in logs {
    for event in events { night.add_line(index, event.line()) }
  }

  night.refresh()
  night
}
