// Rough nights, and a slow, plain model that works straight from their lines. It shares no code
// with the program. Every time is a whole second.
import math { tau }
import random { Rng }
import ./events { Event }
import ./helpers { at, dither, end, guide, night_of, slew, start }
import ./log { Exposure, Shutter }
import ./ranch { Gear, Mount, Ranch }
import ./shape { Grade }
import ./words

const length = 500
const period = 50

// M0 and M1 are neighbors, and M2 is just out of M1's reach.
pub fn rough_ranch() -> Ranch {
  gears: List<Gear> = [Gear { name: "pulley", period: F64(period) }]
  mounts = [(0.0, 1.5), (6.0, 2.0), (12.5, 1.0)]
  Ranch {
    name: "Mesa",
    neighbor_distance: 10.0,
    mounts: List.filled_by(3, i => {
      (place, tolerance) = mounts[i]
      Mount { name: "M{i}", owner: "Ann", east: place, north: place * 1.3, gears, tolerance }
    }),
  }
}

// Returns a log for each of those mounts, in order of time. They have ties, silences on each side
// of the 30 seconds, shifts that overlap, and starts and ends that don't pair up.
pub fn rough_logs(seed: u32) -> List<List<Event>> {
  var rng = random.new(seed)
  gusts = List.filled_by(3, _ => rng.below(length))
  List.filled_by(3, _ => rough_log(edit rng, gusts + [rng.below(length)]))
}

fn rough_log(edit rng: Rng, pushes: [Int]) -> List<Event> {
  (swing, drift) = (4.0 * F64(rng.below(2)), if rng.below(4) == 0 { 0.1 } else { 0.0 })
  var events: List<Event> = [start(0)], second = 0
  while second < length {
    push = if pushes.any(from => from <= second < from + 15) { 20.0 } else { 0.0 }
    ra = swing * (tau * F64(second) / F64(period)).sin() + 0.2 * rng.normal()
    events.push(guide(second, ra, push + drift * F64(second) + 0.2 * rng.normal()))
    settle = Duration.from_seconds(rng.below(2) * rng.below(50))
    match rng.below(400) {
      0..=5 => events.extend([end(second), start(second)])
      6 => events.push(start(second))
      7 => events.push(end(second))
      8..=10 => events.push(dither(second, settle))
      11 => events.push(slew(second, settle))
      12..=13 => second += 28 + rng.below(4)
      else => second += [0, 1, 2, 2, 3][rng.below(5)]
    }
  }

  events
}

// Five mounts in a row, each within reach of two on each side.
pub fn shaky_ranch() -> Ranch {
  mounts = List.filled_by(5, i => Mount {
    ..rough_ranch().mounts[i % 3],
    name: "M{i}",
    east: 5.0 * F64(i),
    north: 0.0,
  })

  Ranch { ..rough_ranch(), mounts }
}

// Returns a rough log for each of those, in air that changes every 100 seconds. Some mounts feel it
// less than others.
pub fn shaky_logs(seed: u32) -> List<List<Event>> {
  var rng = random.new(seed)
  seeing = List.filled_by(length / 100, _ => 4.0 * rng.float())
  gust = rng.below(length)
  List.filled_by(5, _ => {
    felt = [0.3, 0.7, 1.0, 1.0][rng.below(4)]
    rough_log(edit rng, [gust, rng.below(length)]).map(event => {
      :guide(ra, dec) = event.action else return event
      size = felt * seeing[(event.at - at(0)).seconds() / 100]
      Event { ..event, action: :guide(ra + size * rng.normal(), dec + size * rng.normal()) }
    })
  })
}

// Returns whether each line is within a day of the middle time, or of the earlier of two.
pub fn are_in_night(events: [Event]) -> List<Bool> {
  var times = events.map(event => event.at).sorted()
  while times.size > 2 { times = times[1..times.size - 1] }
  events.map(event => times[0] - 24h <= event.at <= times[0] + 24h)
}

pub fn is_excused(events: [Event], time: Moment) -> Bool {
  events.any(event => event.action is :shift(_, settle) and event.at <= time <= event.at + settle)
}

pub fn shifts_by(events: [Event], time: Moment) -> Int {
  events.count(event => event.action is :shift(_, _) and event.at <= time)
}

fn is_pair(marks: [Event]) -> Bool {
  marks is [first, second, ..]
    and first.action is :start
    and second.action is :end
    and first.at == second.at
}

pub fn exposures_in(events: [Event]) -> List<Exposure> {
  // A pair's `end` belongs first if an exposure was open, or if a later `end` follows the pairs.
  written = events.filter(event => event.action is :start | :end)
  var marks = copy written
  for i in 0..marks.size {
    if not is_pair(written[i..]) { continue }
    var after = i
    while is_pair(written[after..]) { after += 2 }
    was_open = i > 0 and marks[i - 1].action is :start
    is_ended = written.get(after) is some(next) and next.action is :end and next.at > written[i].at
    if was_open or is_ended { marks.swap(i, i + 1) }
  }

  var exposures = List<Exposure>()
  for index, event in marks {
    if event.action is not :start { continue }
    next = marks.get(index + 1)
    shutter: Shutter = match next?.action {
      none => :open
      some(:end) => :closed
      some(_) => :abandoned
    }

    exposures.push(Exposure {
      start: event.at,
      end: next?.at else events[events.size - 1].at,
      shutter,
    })
  }

  exposures
}

data Sighting { at: Moment, ra: F64, dec: F64, shifts: Int, light: F64 = 0.0 }

pub data Expected { smear: F64, grade: Grade, shifting: Int }

fn sightings(events: [Event], from: Moment, to: Moment) -> List<Sighting> {
  shifts = events.filter(event => event.action is :shift(_, _))
  var seen = List<Sighting>()
  for event in events {
    :guide(ra, dec) = event.action else continue
    if from <= event.at < to and not is_excused(shifts, event.at) {
      seen.push(Sighting { at: event.at, ra, dec, shifts: shifts_by(shifts, event.at) })
    }
  }

  seen
}

pub fn expected_of(events: [Event], exposure: Exposure, tolerance: F64) -> Expected {
  shifts = events.filter(event => event.action is :shift(_, _))
  var seen = sightings(events, exposure.start, exposure.end)
  var watched = 0, shifting = 0
  for second in exposure.start.seconds()..exposure.end.seconds() {
    middle = Moment.from_seconds(second) + 500ms
    if is_excused(shifts, middle) { shifting += 1 }
    before = seen.last_where(sighting => sighting.at < middle) else continue
    after = seen.first_where(sighting => sighting.at > middle) else continue
    if before.shifts != after.shifts or after.at - before.at > 30s { continue }
    watched += 1

    // Half of this second's light falls where the star was last seen, and half where it's next
    // seen.
    for time in [before.at, after.at] {
      count = F64(seen.count(sighting => sighting.at == time))
      for edit sighting in seen {
        if sighting.at == time { sighting.light += 0.5 / count }
      }
    }
  }

  seconds = (exposure.end - exposure.start).seconds()
  smear = smear_of(seen.filter(sighting => sighting.light > 0.0))
  is_judged = seen.size >= 3 and 2 * watched > seconds and 4 * watched >= 3 * (seconds - shifting)
  grade: Grade = if not is_judged {
    :unjudged
  } else if smear > tolerance {
    :spoiled
  } else {
    :usable
  }

  Expected { smear, grade, shifting }
}

// Narrows in on the direction in which the star's RMS distance from its center is greatest.
fn smear_of(seen: [Sighting]) -> F64 {
  offsets = seen.map(sighting => {
    group = seen.filter(other => other.shifts == sighting.shifts)
    light = group.sum(other => other.light)
    Sighting {
      ..sighting,
      ra: sighting.ra - group.sum(other => other.light * other.ra) / light,
      dec: sighting.dec - group.sum(other => other.light * other.dec) / light,
    }
  })

  var best = 0.0, step = tau / 8.0
  for _ in 0..24 {
    best = [best - step, best, best + step].max_by(angle => rms(offsets, angle)) else best
    step *= 0.5
  }

  rms(offsets, best)
}

fn rms(offsets: [Sighting], angle: F64) -> F64 {
  if offsets.is_empty() { return 0.0 }
  (cosine, sine) = (angle.cos(), angle.sin())
  squares = offsets.sum(offset => offset.light * (offset.ra * cosine + offset.dec * sine).powi(2))
  (squares / offsets.sum(offset => offset.light)).sqrt()
}

fn mean_at(seen: [Sighting], time: Moment) -> (F64, F64) {
  tied = seen.filter(sighting => sighting.at == time)
  (tied.sum(each => each.ra) / F64(tied.size), tied.sum(each => each.dec) / F64(tied.size))
}

// Returns each minute that has a flutter, and its size, going by the lines between these times.
pub fn flutters_in(events: [Event], from: Moment, to: Moment) -> List<(Moment, F64)> {
  seen = sightings(events, from, to)
  var minutes = Map<Int, Map<Moment, F64>>()
  for middle in seen {
    before = seen.last_where(sighting => sighting.at < middle.at) else continue
    after = seen.first_where(sighting => sighting.at > middle.at) else continue
    (early, late) =
      ((middle.at - before.at).float_seconds(), (after.at - middle.at).float_seconds())
    if early > 30.0 or late > 30.0 or before.shifts != after.shifts { continue }

    (a, b, c) = (mean_at(seen, before.at), mean_at(seen, middle.at), mean_at(seen, after.at))
    ra = b.0 - (late * a.0 + early * c.0) / (early + late)
    dec = b.1 - (late * a.1 + early * c.1) / (early + late)
    minutes.get_or_insert(middle.at.seconds() / 60, Map()).put(middle.at, ra.hypot(dec))
  }

  var found = List<(Moment, F64)>()
  for minute, flutters in minutes {
    var sizes = flutters.values().sorted_by(size => size)
    if sizes.size < 3 { continue }
    while sizes.size > 2 { sizes = sizes[1..sizes.size - 1] }
    found.push((Moment.from_seconds(60 * minute), sizes[0]))
  }

  found
}

// Returns the rough minutes of a mount on the shaky ranch, with their flutters.
pub fn rough_minutes_in(
  logs: [List<Event>],
  mount: Size,
  from: Moment,
  to: Moment,
) -> List<(Moment, F64)> {
  tolerance = shaky_ranch().mounts[mount].tolerance
  var theirs = List<(Moment, F64)>()
  for other, events in logs {
    if 1 <= (other - mount).abs() <= 2 { theirs.append(flutters_in(events, from, to)) }
  }

  flutters_in(logs[mount], from, to).filter(((minute, mine)) => {
    sizes = theirs.filter(pair => pair.0 == minute).map(pair => pair.1)
    against = sizes.count(size => size <= tolerance or 2.0 * size < mine)
    mine > tolerance and against < sizes.size and against <= sizes.size - against
  })
}

// One mount, whose worm may or may not turn three times on a target.
pub fn geared_ranch() -> Ranch {
  gears: List<Gear> = [Gear { name: "worm", period: 90.0 }, Gear { name: "pulley", period: 50.0 }]
  Ranch { ..rough_ranch(), mounts: [Mount { ..rough_ranch().mounts[2], gears }] }
}

// Returns a rough log for it, with a slew at any time, and one where an exposure starts or ends.
// The worm is of another size on each target.
pub fn geared_log(seed: u32) -> List<Event> {
  var rng = random.new(seed)
  var events = rough_log(edit rng, [])
  marks = events.filter(event => event.action is :start | :end)
  for time in [at(rng.below(length)), marks[rng.below(marks.size)].at] {
    events.push(Event { at: time, action: :shift(:slew, 1s * rng.below(20)) })
  }

  slews = events.filter(event => event.action is :shift(:slew, _))
  sizes = List.filled_by(slews.size + 1, _ => 8.0 * rng.float())
  events.sorted_by(event => event.at).map(event => {
    :guide(ra, dec) = event.action else return event
    wave = (tau * (event.at - at(0)).float_seconds() / 90.0).sin()
    Event { ..event, action: :guide(ra + sizes[shifts_by(slews, event.at)] * wave, dec) }
  })
}

// Returns the gear that its owner would pick for an exposure. The fit is the program's: the swings
// are those that a report would give if the log had stopped just before the next slew.
pub fn likely_gear_in(events: [Event], exposure: Exposure, smear: F64) -> Size? {
  slews = events.filter(event => event.action is :shift(:slew, _))
  next = slews.first_where(event => event.at >= exposure.end)?.at else at(length + 100)
  last = try sightings(events, at(0), next).last()
  own = sightings(events, exposure.start, exposure.end)
  if own.any(each => shifts_by(slews, each.at) != shifts_by(slews, last.at)) { return none }

  stopped = night_of([events.filter(event => event.at < next)], geared_ranch())
  waves = try stopped.telescopes[0].latest_fit()?.waves
  if waves.any(wave => words.wave(wave).starts_with("0 of")) { return none }
  figures = waves.map(wave => words.wave(wave).strip_prefix("±")?.cut('"').0.to_float())
  gear = try figures.find(try figures.filter_map(figure => figure).max())
  if waves[gear].sine.hypot(waves[gear].cosine) < smear { none } else { gear }
}
