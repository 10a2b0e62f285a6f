// Ranches, and logs for them that are drawn at random from a seed. Every time is a whole second.
import random { Rng }
import ./events { Event }
import ./helpers { at, dither, end, guide, sine, slew, start }
import ./ranch { Gear, Mount, Ranch }

// Every log ends within this many seconds.
pub const log_length = 500

const pulley = Gear { name: "pulley", period: 50.0 }

// M0 and M1 are neighbors, and M2 is just out of M1's reach.
pub fn messy_ranch() -> Ranch {
  gears: List<Gear> = [pulley]
  mounts = [(0.0, 1.5), (6.0, 2.0), (12.5, 1.0)]
  Ranch {
    name: "Mesa",
    neighbor_distance: 10.0,
    mounts: List.filled_by(3, i => {
      (place, tolerance) = mounts[i]
      Mount { name: "M{i}", owner: "Ann", east: place, north: place * 1.3, gears, tolerance }
    }),
  }
}

// Returns a log for each of those mounts, in order of time. They have ties, silences on each side
// of the 30 seconds, shifts that overlap, and starts and ends that don't pair up.
pub fn messy_logs(seed: u32) -> List<List<Event>> {
  var rng = random.new(seed)
  gusts = List.filled_by(3, _ => rng.below(log_length))
  List.filled_by(3, _ => messy_log(edit rng, gusts + [rng.below(log_length)]))
}

fn messy_log(edit rng: Rng, pushes: [Int]) -> List<Event> {
  (swing, drift) = (4.0 * F64(rng.below(2)), if rng.below(4) == 0 { 0.1 } else { 0.0 })
  var events: List<Event> = [start(0)], second = 0
  while second < log_length {
    push = if pushes.any(from => from <= second < from + 15) { 20.0 } else { 0.0 }
    ra = swing * sine(second, pulley.period) + 0.2 * rng.normal()
    events.push(guide(second, ra, push + drift * F64(second) + 0.2 * rng.normal()))
    settle = Duration.from_seconds(rng.below(2) * rng.below(50))
    match rng.below(400) {
      0..=5 => events.extend([end(second), start(second)])
      6 => events.push(start(second))
      7 => events.push(end(second))
      8..=10 => events.push(dither(second, settle))
      11 => events.push(slew(second, settle))
      12..=13 => second += 28 + rng.below(4)
      else => second += [0, 1, 2, 2, 3][rng.below(5)]
    }
  }

  events
}

// Five mounts in a row, each within reach of two on each side.
pub fn rough_air_ranch() -> Ranch {
  mounts = List.filled_by(5, i => Mount {
    ..messy_ranch().mounts[i % 3],
    name: "M{i}",
    east: 5.0 * F64(i),
    north: 0.0,
  })

  Ranch { ..messy_ranch(), mounts }
}

// Returns a messy log for each of those, in air that changes every 100 seconds. Some mounts feel it
// less than others.
pub fn rough_air_logs(seed: u32) -> List<List<Event>> {
  var rng = random.new(seed)
  seeing = List.filled_by(log_length / 100, _ => 4.0 * rng.float())
  gust = rng.below(log_length)
  List.filled_by(5, _ => {
    felt = [0.3, 0.7, 1.0, 1.0][rng.below(4)]
    messy_log(edit rng, [gust, rng.below(log_length)]).map(event => {
      :guide(ra, dec) = event.action else return event
      size = felt * seeing[(event.at - at(0)).seconds() / 100]
      Event { ..event, action: :guide(ra + size * rng.normal(), dec + size * rng.normal()) }
    })
  })
}

// One mount, whose worm may or may not turn three times on a target.
pub fn geared_ranch() -> Ranch {
  gears: List<Gear> = [Gear { name: "worm", period: 90.0 }, pulley]
  Ranch { ..messy_ranch(), mounts: [Mount { ..messy_ranch().mounts[2], gears }] }
}

// Returns a messy log for it, with a slew at any time, and one where an exposure starts or ends.
// The worm is of another size on each target.
pub fn geared_log(seed: u32) -> List<Event> {
  var rng = random.new(seed)
  var events = messy_log(edit rng, [])
  marks = events.filter(event => event.action is :start | :end)
  for time in [at(rng.below(log_length)), marks[rng.below(marks.size)].at] {
    events.push(Event { at: time, action: :shift(:slew, 1s * rng.below(20)) })
  }

  slews = events.filter(event => event.action is :shift(:slew, _))
  sizes = List.filled_by(slews.size + 1, _ => 8.0 * rng.float())
  events.sorted_by(event => event.at).map(event => {
    :guide(ra, dec) = event.action else return event
    wave = sine((event.at - at(0)).seconds(), 90.0)
    target = slews.count(shift => shift.at <= event.at)
    Event { ..event, action: :guide(ra + sizes[target] * wave, dec) }
  })
}
