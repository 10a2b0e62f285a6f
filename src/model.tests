// A slow, plain model of the rules, which works straight from a log's events. It uses the program's
// types, and none of its logic. Every time is a whole second.
import math { tau }
import ./camera { Exposure, Shutter }
import ./events { Event }
import ./ranch { Ranch }
import ./shape { Grade }

// Returns whether each line is within a day of the middle time, or of the earlier of two.
pub fn are_in_night(events: [Event]) -> List<Bool> {
  var times = events.map(event => event.at).sorted()
  while times.size > 2 { times = times[1..times.size - 1] }
  events.map(event => times[0] - 24h <= event.at <= times[0] + 24h)
}

pub fn is_excused(events: [Event], time: Moment) -> Bool {
  events.any(event => event.action is :shift(_, settle) and event.at <= time <= event.at + settle)
}

pub fn shifts_by(events: [Event], time: Moment) -> Int {
  events.count(event => event.action is :shift(_, _) and event.at <= time)
}

fn is_pair(marks: [Event]) -> Bool {
  marks is [first, second, ..]
    and first.action is :start
    and second.action is :end
    and first.at == second.at
}

pub fn exposures_in(events: [Event]) -> List<Exposure> {
  // A pair's `end` belongs first if an exposure was open, or if a later `end` follows the pairs.
  written = events.filter(event => event.action is :start | :end)
  var marks = copy written
  for i in 0..marks.size {
    if not is_pair(written[i..]) { continue }
    var after = i
    while is_pair(written[after..]) { after += 2 }
    was_open = i > 0 and marks[i - 1].action is :start
    is_ended = written.get(after) is some(next) and next.action is :end and next.at > written[i].at
    if was_open or is_ended { marks.swap(i, i + 1) }
  }

  var exposures = List<Exposure>()
  for index, event in marks {
    if event.action is not :start { continue }
    next = marks.get(index + 1)
    shutter: Shutter = match next?.action {
      none => :open
      some(:end) => :closed
      some(_) => :abandoned
    }

    exposures.push(Exposure {
      start: event.at,
      end: next?.at else events[events.size - 1].at,
      shutter,
    })
  }

  exposures
}

// A reading that no shift excuses.
pub data Sighting { at: Moment, ra: F64, dec: F64, shifts: Int, light: F64 = 0.0 }

pub data Expected { smear: F64, grade: Grade, shifting: Int }

pub fn sightings(events: [Event], from: Moment, to: Moment) -> List<Sighting> {
  shifts = events.filter(event => event.action is :shift(_, _))
  var seen = List<Sighting>()
  for event in events {
    :guide(ra, dec) = event.action else continue
    if from <= event.at < to and not is_excused(shifts, event.at) {
      seen.push(Sighting { at: event.at, ra, dec, shifts: shifts_by(shifts, event.at) })
    }
  }

  seen
}

pub fn expected_of(events: [Event], exposure: Exposure, tolerance: F64) -> Expected {
  shifts = events.filter(event => event.action is :shift(_, _))
  var seen = sightings(events, exposure.start, exposure.end)
  var watched = 0, shifting = 0
  for second in exposure.start.seconds()..exposure.end.seconds() {
    middle = Moment.from_seconds(second) + 500ms
    if is_excused(shifts, middle) { shifting += 1 }
    before = seen.last_where(sighting => sighting.at < middle) else continue
    after = seen.first_where(sighting => sighting.at > middle) else continue
    if before.shifts != after.shifts or after.at - before.at > 30s { continue }
    watched += 1

    // Half of this second's light falls where the star was last seen, and half where it's next
    // seen.
    for time in [before.at, after.at] {
      count = F64(seen.count(sighting => sighting.at == time))
      for edit sighting in seen {
        if sighting.at == time { sighting.light += 0.5 / count }
      }
    }
  }

  seconds = (exposure.end - exposure.start).seconds()
  smear = smear_of(seen.filter(sighting => sighting.light > 0.0))
  is_judged = seen.size >= 3 and 2 * watched > seconds and 4 * watched >= 3 * (seconds - shifting)
  grade: Grade = if not is_judged {
    :unjudged
  } else if smear > tolerance {
    :spoiled
  } else {
    :usable
  }

  Expected { smear, grade, shifting }
}

// Narrows in on the direction in which the star's RMS distance from its center is greatest.
fn smear_of(seen: [Sighting]) -> F64 {
  offsets = seen.map(sighting => {
    group = seen.filter(other => other.shifts == sighting.shifts)
    light = group.sum(other => other.light)
    Sighting {
      ..sighting,
      ra: sighting.ra - group.sum(other => other.light * other.ra) / light,
      dec: sighting.dec - group.sum(other => other.light * other.dec) / light,
    }
  })

  var best = 0.0, step = tau / 8.0
  for _ in 0..24 {
    best = [best - step, best, best + step].max_by(angle => rms(offsets, angle)) else best
    step *= 0.5
  }

  rms(offsets, best)
}

fn rms(offsets: [Sighting], angle: F64) -> F64 {
  if offsets.is_empty() { return 0.0 }
  (cosine, sine) = (angle.cos(), angle.sin())
  squares = offsets.sum(offset => offset.light * (offset.ra * cosine + offset.dec * sine).powi(2))
  (squares / offsets.sum(offset => offset.light)).sqrt()
}

fn mean_at(seen: [Sighting], time: Moment) -> (F64, F64) {
  tied = seen.filter(sighting => sighting.at == time)
  (tied.sum(each => each.ra) / F64(tied.size), tied.sum(each => each.dec) / F64(tied.size))
}

// Returns each minute that has a flutter, and its size, going by the lines between these times.
pub fn flutters_in(events: [Event], from: Moment, to: Moment) -> List<(Moment, F64)> {
  seen = sightings(events, from, to)
  var minutes = Map<Int, Map<Moment, F64>>()
  for middle in seen {
    before = seen.last_where(sighting => sighting.at < middle.at) else continue
    after = seen.first_where(sighting => sighting.at > middle.at) else continue
    (early, late) =
      ((middle.at - before.at).float_seconds(), (after.at - middle.at).float_seconds())
    if early > 30.0 or late > 30.0 or before.shifts != after.shifts { continue }

    (a, b, c) = (mean_at(seen, before.at), mean_at(seen, middle.at), mean_at(seen, after.at))
    ra = b.0 - (late * a.0 + early * c.0) / (early + late)
    dec = b.1 - (late * a.1 + early * c.1) / (early + late)
    minutes.get_or_insert(middle.at.seconds() / 60, Map()).put(middle.at, ra.hypot(dec))
  }

  var found = List<(Moment, F64)>()
  for minute, flutters in minutes {
    var sizes = flutters.values().sorted_by(size => size)
    if sizes.size < 3 { continue }
    while sizes.size > 2 { sizes = sizes[1..sizes.size - 1] }
    found.push((Moment.from_seconds(60 * minute), sizes[0]))
  }

  found
}

// Returns a mount's rough minutes, with their flutters.
pub fn rough_minutes_in(
  logs: [List<Event>],
  ranch: Ranch,
  mount: Size,
  from: Moment,
  to: Moment,
) -> List<(Moment, F64)> {
  own = ranch.mounts[mount]
  var theirs = List<(Moment, F64)>()
  for index, other in ranch.mounts {
    squared = (other.east - own.east).powi(2) + (other.north - own.north).powi(2)
    if index != mount and squared <= ranch.neighbor_distance.powi(2) {
      theirs.append(flutters_in(logs[index], from, to))
    }
  }

  flutters_in(logs[mount], from, to).filter(((minute, mine)) => {
    sizes = theirs.filter(pair => pair.0 == minute).map(pair => pair.1)
    against = sizes.count(size => size <= own.tolerance or 2.0 * size < mine)
    mine > own.tolerance and against < sizes.size and against <= sizes.size - against
  })
}
