// What the tests build logs from. Their times are seconds into a night.
import math { tau }
import random
import ./events { Event }
import ./log { Log, Reading }
import ./night { Night }
import ./ranch { Gear, Mount, Ranch }

pub fn at(second: Int) -> Moment { Moment.from_seconds(1_799_460_000 + second) }

pub fn guide(second: Int, ra: F64 = 0.0, dec: F64 = 0.0) -> Event {
  Event { at: at(second), action: :guide(ra, dec) }
}

pub fn start(second: Int) -> Event { Event { at: at(second), action: :start } }
pub fn end(second: Int) -> Event { Event { at: at(second), action: :end } }

pub fn dither(second: Int, settle: Duration) -> Event {
  Event { at: at(second), action: :shift(:dither, settle) }
}

pub fn slew(second: Int, settle: Duration) -> Event {
  Event { at: at(second), action: :shift(:slew, settle) }
}

pub fn log_of(events: [Event]) -> Log {
  var log = Log.new()
  for event in events.sorted_by(event => (event.at, event.action is not :shift(_, _))) {
    log.add(event)
  }

  log
}

pub const worm = Gear { name: "worm", period: 400.0 }

// Ann's mount, whose only gear is the worm.
pub fn mount(name: Str, east: F64 = 0.0) -> Mount {
  Mount { name, owner: "Ann", east, north: 0.0, gears: [worm] }
}

pub fn sine(second: Int, period: F64) -> F64 { (tau * F64(second) / period).sin() }

// The worm's error, with an amplitude of 1.
pub fn worm_wave(second: Int) -> F64 { sine(second, worm.period) }

// Returns where a star is at its reading of this number, if it's `size` off to each side by turns.
pub fn shake(number: Int, size: F64) -> F64 {
  if number % 2 == 0 { -size } else { size }
}

// Returns a reading for each second from `from` up to `to`.
pub fn readings(from: Int, to: Int, ra: fn(Int) -> F64) -> List<Event> {
  List.filled_by(to - from, i => guide(from + i, ra(from + i)))
}

// Returns the same light in more readings. Those in one spell are logged many times over, and a
// wild one comes long after the last.
pub fn padded(plain: [Reading], seed: u32) -> List<Reading> {
  var rng = random.new(seed)
  (from, copies) = (plain[rng.below(plain.size)].at, 2 + rng.below(40))
  last = plain[plain.size - 1]
  plain.flat_map(reading => {
    List.filled(if from <= reading.at < from + 40s { copies } else { 1 }, reading)
  })
    + [
      Reading {
        ..last,
        at: last.at + 31s,
        ra: 90.0,
        dec: -70.0,
        stretch: last.stretch + rng.below(2),
      },
    ]
}

// Returns back-to-back exposures of this many seconds, from the start of the night.
pub fn exposures(count: Size, length: Int = 200) -> List<Event> {
  List.filled_by(count, i => length * i).flat_map(opened => [start(opened), end(opened + length)])
}

// Returns a ranch of mounts M0, M1 and so on, which stand this many meters apart.
pub fn ranch_of(count: Size, spacing: F64 = 5.0) -> Ranch {
  Ranch { name: "Mesa", mounts: List.filled_by(count, i => mount("M{i}", spacing * F64(i))) }
}

// Returns a ranch of one mount, which has these gears.
pub fn ranch_with(gears: [Gear]) -> Ranch {
  Ranch { name: "Mesa", mounts: [Mount { ..mount("A"), gears }] }
}

// Returns the night as it's read the next morning. The logs are in the order of the ranch's mounts.
pub fn night_of_lines(logs: [List<Text>], ranch: Ranch) -> Night {
  var night = Night.new(ranch)
  for index, lines in logs {
    for line in lines { night.add_line(index, line) }
  }

  night.refresh()
  night
}

// The same, for events. If no ranch is given, there's a mount for each log.
pub fn night_of(logs: [List<Event>], ranch: Ranch? = none) -> Night {
  night_of_lines(
    logs.map(events => events.map(event => event.line())),
    ranch else ranch_of(logs.size),
  )
}
